// One van's job, from the chief's order to the unloading. This is the only way that cases pass
// between stations and depots.
import json { Json }
import sql { Row }
import ./site { Cargo, Site }
import ./stock { Stock }
import ./units { Cases, Load, MoveId, StationId, VanId }

pub data Order is Json, Row {
  van_id: VanId,
  from_station_id: StationId,
  to_station_id: StationId,
  cases: Load,
}

pub fn Order.cargo(self) -> Cargo { Cargo { to_station_id: @to_station_id, cases: @cases } }

pub type State = ordered | loaded | unloaded | canceled
pub State is Json, Row

pub type Move {
  pub readonly id: MoveId,
  pub readonly order: Order,
  pub readonly state: State = :ordered,
  pub readonly loaded: Cases = 0,
  pub readonly on_board: Cases = 0,
  pub readonly unloaded: Cases = 0,
  pub readonly written_off: Cases = 0,
  pub readonly is_redirected: Bool = false,
}
  // Every case that went onto the van is accounted for.
  claim @loaded == @on_board + @unloaded + @written_off
  // None is left on a van whose job is over.
  claim @state == :loaded or @on_board == 0
  // None comes off it before it's unloaded.
  claim @state == :unloaded or @unloaded + @written_off == 0

pub Move is Json { skip is_redirected }
pub Move is Row

pub type MoveError =
  | wrong_state
  | more_than_ordered
  | over_capacity
  | not_spare
  | station_needed
  | wrong_total

pub fn Move.new(id: MoveId, order: Order) -> Move { Move { id, order } }

// It's only meant for a move that's under way.
pub fn Move.cargo(self) -> Cargo {
  if @state == :loaded { Cargo { ..@order.cargo(), cases: @on_board } } else { @order.cargo() }
}

// The driver may load fewer cases than were ordered. The site has to be the source, as it is now,
// since a station's need may have grown after the order.
pub fn Move.load(edit self, cases: Load, capacity: Load, edit source: Stock, site: Site) {
  require site.id() == @order.from_station_id
  require site.on_hand() == source.on_hand

  // A station keeps what its own runners need, and that's only given as the reason when it's so.
  claim if succeeds and site is :station(outlook) {
    outlook.likely.is_met_by(source.on_hand) and outlook.counted.is_met_by(source.on_hand)
  }

  claim if fails MoveError.not_spare { not site.can_do_without(cases) }
  claim if succeeds { @on_board == cases and cases <= capacity }
  claim are_books_kept(old self, old source, self, source)
  claim succeeds
    == (old @state == :ordered
      and cases <= min(@order.cases, capacity)
      and site.can_do_without(cases)
      and (old source).can_record(:sent, cases))

  if @state != :ordered { fail MoveError.wrong_state }
  if cases > @order.cases { fail MoveError.more_than_ordered }
  if cases > capacity { fail MoveError.over_capacity }
  if cases > site.cases_spare() { fail MoveError.not_spare }

  source.record(:sent, cases)
  self = Move { ..self, state: :loaded, loaded: cases, on_board: cases }
}

// Each case on board is either handed over, or written off as lost or damaged on the way. `at` is
// where the driver says that they are, which they have to after a redirect, since they may not have
// heard of it. The stock has to be that station's, or if none is named, the one that the move led
// to.
pub fn Move.unload(
  edit self,
  cases: Cases,
  written_off: Cases,
  at: StationId?,
  edit destination: Stock,
) {
  claim if fails { self == old self and destination == old destination }
  claim if succeeds { @order.to_station_id == (at else old @order.to_station_id) }
  claim if succeeds {
    destination.on_hand == (old destination).on_hand + cases and @on_board == 0
  }

  claim are_books_kept(old self, old destination, self, destination)
  claim succeeds
    == (old @state == :loaded
      and (at is not none or not old @is_redirected)
      and cases + written_off == old @on_board
      and (old destination).can_record(:received, cases))

  if @state != :loaded { fail MoveError.wrong_state }
  if at is none and @is_redirected { fail MoveError.station_needed }
  if cases + written_off != @on_board { fail MoveError.wrong_total }

  destination.record(:received, cases)
  self = Move { ..self, state: :unloaded, on_board: 0, unloaded: cases, written_off }
  if at is some(station_id) { @order.to_station_id = station_id }
}

// Between the van and the station, no case has appeared or vanished.
spec fn are_books_kept(van_before: Move, before: Stock, van_after: Move, after: Stock) -> Bool {
  after.delivered == before.delivered
    and accounted_for(van_after, after) == accounted_for(van_before, before)
}

spec fn accounted_for(van: Move, station: Stock) -> Int {
  station.on_hand + van.on_board + station.opened + station.written_off + van.written_off
}

pub fn Move.cancel(edit self) {
  if @state != :ordered { fail MoveError.wrong_state }
  @state = :canceled
}

// A loaded van's move can't be canceled, but it can be sent elsewhere, even back to its source.
pub fn Move.redirect(edit self, to_station_id: StationId) {
  claim if succeeds { @is_redirected }

  if @state != :loaded { fail MoveError.wrong_state }
  @order.to_station_id = to_station_id
  @is_redirected = true
}
