// The chief orders moves, and drivers get their directions and confirm what they load and unload.
import error
import json { Json }
import server/db { Tx }
import server/http { Created }
import server/owned
import server/row
import server/verbs { Verbs }
import ../access { Chief, Crew }
import ../core/dispatch { Board, OrderError, Trip }
import ../core/forecast
import ../core/move { Move, MoveError, Order, State }
import ../core/site
import ../core/stock { StockError }
import ../core/units { Cases, Load, MoveId, StationId, VanId }
import ./depots
import ./facts { load_facts }
import ./forecasts
import ./ledger
import ./reports
import ./sites
import ./timing
import ./vans

pub fn add_routes(edit router: http.Router<Text>) {
  router.read("GET /moves", list_moves)
  router.change("POST /moves", order_move)
  router.query("GET /moves/:id/directions", show_directions)
  router.change("POST /moves/:id/load", confirm_load)
  router.change("POST /moves/:id/unload", confirm_unload)
  router.change("POST /moves/:id/cancel", cancel_move)
  router.change("POST /moves/:id/redirect", redirect_move)
}

fn get(edit tx: Tx, id: MoveId) -> Move { error.found(tx.find<Move>(access.moves(), id)) }

data Filter is http.Query { van_id: Int? = none, state: State? = none }

fn list_moves(_: Crew, filter: Filter, paging: owned.Wanted<200>) -> db.Page<Move> {
  var rows = access.moves()
  if filter.van_id is some(van_id) { rows = rows.where("van_id = {van_id}") }
  if filter.state is some(state) { rows = rows.where("state = {state}") }
  db.page<Move>(rows, "id", paging.page())
}

data Lateness is http.Query { may_be_late: Bool = false }

// A plan may be stale by the time that it's acted on, so each order is checked afresh.
fn order_move(chief: Chief, edit tx: Tx, order: Order, lateness: Lateness) -> Created<Move> {
  // What's saved has passed the check, on the facts that this same transaction read.
  claim before save_order(_, _, saved) {
    last load_facts(_) returned facts and Board(facts).check(saved, lateness.may_be_late) returns _
  }

  _ = vans.get(edit tx, order.van_id)
  for id in [order.from_station_id, order.to_station_id] { _ = sites.get(edit tx, id) }
  board = Board(load_facts(edit tx))
  _ = board.check(order, lateness.may_be_late) catch reason { fail order_refusal(reason) }
  Created(save_order(edit tx, chief, order))
}

fn save_order(edit tx: Tx, chief: Chief, order: Order) -> Move {
  saved = tx.execute_one<Move>("""
    insert into {access.moves_for(chief)} (van_id, from_station_id, to_station_id, cases)
    values ({order.van_id}, {order.from_station_id}, {order.to_station_id}, {order.cases})
    returning *
    """)
  row.required(saved)
}

fn show_directions(_: Crew, edit tx: Tx, id: MoveId) -> Trip {
  claim if succeeds {
    last load_facts(_) returned facts and result.keeps_off_closed_roads(Board(facts).network)
  }

  job = get(edit tx, id)
  if job.state is :unloaded | :canceled { fail move_refusal(:wrong_state) }
  Board(load_facts(edit tx)).directions(job) else fail order_refusal(:no_route)
}

data Loading is Json { cases: Load }

fn confirm_load(caller: Crew, edit tx: Tx, id: MoveId, loading: Loading) -> Move {
  // The books that are saved leave the source enough, by a forecast from this same transaction.
  // Only a depot isn't in that forecast.
  claim before ledger.save(_, _, station_id, _, saved, _) {
    last forecast.project(_, _, _) returned projected
      and if projected.any(each => each.station.id == station_id) {
        any each in projected {
          each.station.id == station_id
            and each.likely.is_met_by(saved.on_hand)
            and each.counted.is_met_by(saved.on_hand)
        }
      } else {
        last depots.load_depots(_) returned found and found.any(depot => depot.id == station_id)
      }
  }

  ordered = get(edit tx, id)
  van = vans.get(edit tx, ordered.order.van_id)
  moves = access.moves_for_driver(caller, van.driver_id)

  source_id = ordered.order.from_station_id
  outlooks =
    forecast.project(timing.load_course(edit tx), forecasts.load_stations(edit tx), Clock.now())
  all_depots = depots.load_depots(edit tx)
  source = site.find(outlooks, all_depots, source_id)

  before = ledger.stock_of(edit tx, source_id)
  var job = ordered, after = copy before
  or_refuse(() => job.load(loading.cases, van.capacity, edit after, source))

  tx.save(moves, ordered, job)
  ledger.save(edit tx, caller, source_id, before, after, "move {Int(id)}")
  vans.set_place(edit tx, caller, van, source.place())
  job
}

data Unloading is Json { cases: Cases, written_off: Cases = 0, station_id: StationId? = none }

fn confirm_unload(caller: Crew, edit tx: Tx, id: MoveId, unloading: Unloading) -> Move {
  // The cases are booked where the driver says. It's only taken for granted if there was no
  // redirect.
  claim before ledger.save(_, _, booked_at, _, _, _) {
    last get(_, _) returned found and match unloading.station_id {
      some(named) => booked_at == named
      none => booked_at == found.order.to_station_id and not found.is_redirected
    }
  }

  loaded = get(edit tx, id)
  van = vans.get(edit tx, loaded.order.van_id)
  moves = access.moves_for_driver(caller, van.driver_id)

  station_id = unloading.station_id else loaded.order.to_station_id
  destination = sites.get(edit tx, station_id)
  before = ledger.stock_of(edit tx, station_id)
  var job = loaded, after = copy before
  or_refuse(
    () => job.unload(unloading.cases, unloading.written_off, unloading.station_id, edit after)
  )

  tx.save(moves, loaded, job)
  ledger.save(edit tx, caller, station_id, before, after, "move {Int(id)}")
  reports.note_stock(edit tx, station_id, :restock, before, after)
  vans.set_place(edit tx, caller, van, destination.place)
  job
}

fn cancel_move(chief: Chief, edit tx: Tx, id: MoveId) -> Move {
  amend(edit tx, chief, id, job => job.cancel())
}

data Redirection is Json { to_station_id: StationId }

fn redirect_move(chief: Chief, edit tx: Tx, id: MoveId, redirection: Redirection) -> Move {
  destination = sites.get(edit tx, redirection.to_station_id)
  amend(edit tx, chief, id, job => job.redirect(destination.id))
}

fn amend(edit tx: Tx, chief: Chief, id: MoveId, change: fn(edit Move) fails MoveError) -> Move {
  before = get(edit tx, id)
  var job = before
  change(edit job) catch reason { fail move_refusal(reason) }
  tx.save(access.moves_for(chief), before, job)
  job
}

// ## Refusals

fn or_refuse(work: fn() fails MoveError | StockError) {
  work() catch failure {
    match failure {
      MoveError(reason) => fail move_refusal(reason)
      StockError(reason) => fail ledger.refusal(reason)
    }
  }
}

fn move_refusal(reason: MoveError) -> error.Error {
  match reason {
    :wrong_state => error.conflict("the move isn't at that stage", "wrong_state")
    :more_than_ordered => error.conflict("that's more than was ordered", "more_than_ordered")
    :over_capacity => order_refusal(:over_capacity)
    :not_spare => order_refusal(:not_spare)
    :station_needed =>
      error.conflict("the move was redirected, so say where you unloaded", "station_needed")
    :wrong_total => error.conflict("that doesn't add up to the cases on board", "wrong_total")
  }
}

fn order_refusal(reason: OrderError) -> error.Error {
  match reason {
    :same_station => error.bad_request("a move needs two different stations", "same_station")
    :van_not_free => error.conflict("the van is busy or out of service", "van_not_free")
    :over_capacity => error.conflict("the van can't carry that many cases", "over_capacity")
    :not_spare => error.conflict("the station can't spare that many cases", "not_spare")
    :no_room => error.conflict("the depot has no room for that many cases", "no_room")
    :no_route => error.conflict("no known road leads there", "no_route")
    :too_late =>
      error.conflict("the station may run dry or finish before the van arrives", "too_late")
  }
}
