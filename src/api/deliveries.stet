// Cases come from the supplier, and are written off. A negative number takes back either.
import json { Json }
import server/db { Tx }
import server/http
import server/verbs { Verbs }
import ../access { Chief, Crew }
import ../core/report { Kind }
import ../core/stock { Change, Stock }
import ../core/units { StationId }
import ./ledger
import ./reports
import ./sites

pub fn add_routes(edit router: http.Router<Text>) {
  router.change("POST /stations/:id/deliveries", deliver)
  router.change("POST /stations/:id/write-offs", write_off)
}

type Note = Text where it.char_count() <= 500

data Amount is Json { cases: Change, note: Note = "" }

fn deliver(chief: Chief, edit tx: Tx, id: StationId, amount: Amount) -> Stock {
  caller = http.caller_of_staff(chief)
  before = ledger.stock_of(edit tx, id)
  after = ledger.record(edit tx, caller, id, before, :delivered, amount.cases, amount.note)
  kind: Kind = if amount.cases > 0 {
    if ledger.has_had_delivery(edit tx, id, before) { :restock } else { :first_delivery }
  } else {
    :delivery_taken_back
  }

  reports.note_stock(edit tx, id, kind, before, after)
  after
}

fn write_off(caller: Crew, edit tx: Tx, id: StationId, amount: Amount) -> Stock {
  access.check_assigned(caller, sites.get(edit tx, id).captain_id)
  before = ledger.stock_of(edit tx, id)
  after = ledger.record(edit tx, caller, id, before, :written_off, amount.cases, amount.note)
  kind: Kind = if amount.cases > 0 { :write_off } else { :write_off_taken_back }
  reports.note_stock(edit tx, id, kind, before, after)
  after
}
