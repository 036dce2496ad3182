// One station's books. Cases only ever move from one column to another.
import json { Json }
import sql { Row }
import ./units { Cases }

pub type Stock {
  pub readonly delivered: Cases = 0,  // by the supplier
  pub readonly received: Cases = 0,   // from vans
  pub readonly sent: Cases = 0,       // on vans
  pub readonly opened: Cases = 0,
  pub readonly written_off: Cases = 0,
  pub readonly on_hand: Cases = 0,
}
  // Every case that has come to the station is accounted for.
  claim @delivered + @received == @on_hand + @sent + @opened + @written_off

pub Stock is Json, Row

pub type Column = delivered | received | sent | opened | written_off
pub Column is Json, Row

// A negative change takes back a mistake.
pub type Change = Int where -1_000_000_000 <= it <= 1_000_000_000

pub type StockError = not_enough_stock | out_of_range

pub fn Stock.empty() -> Stock { Stock {} }

pub fn Stock.total(self, column: Column) -> Cases {
  match column {
    :delivered => @delivered
    :received => @received
    :sent => @sent
    :opened => @opened
    :written_off => @written_off
  }
}

// No number would go under zero, or over a billion.
pub spec fn Stock.can_record(self, column: Column, cases: Int) -> Bool {
  is_incoming = column == :delivered or column == :received
  0 <= @total(column) + cases <= 1_000_000_000
    and 0 <= @on_hand + (if is_incoming { cases } else { -cases }) <= 1_000_000_000
}

// Adds to one column, and moves the cases on hand to match.
pub fn Stock.record(edit self, column: Column, cases: Change) {
  claim if fails { self == old self }
  claim succeeds == (old self).can_record(column, cases)
  claim if succeeds { @total(column) == (old self).total(column) + cases }
  claim every other: Column { other == column or @total(other) == (old self).total(other) }

  left = if column is :delivered | :received { @on_hand + cases } else { @on_hand - cases }
  if left < 0 { fail StockError.not_enough_stock }
  on_hand = Cases.of(left) else fail StockError.out_of_range
  total = Cases.of(@total(column) + cases) else fail StockError.out_of_range

  @on_hand = on_hand
  match column {
    :delivered => @delivered = total
    :received => @received = total
    :sent => @sent = total
    :opened => @opened = total
    :written_off => @written_off = total
  }
}
