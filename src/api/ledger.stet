// The stock at stations and depots, and the journal of who changed it. Every change goes through
// `save`.
import error
import json { Json }
import sql { Row }
import server/db { Tx }
import server/http
import server/owned
import server/row
import server/verbs { Verbs }
import ../access { Crew }
import ../core/stock { Change, Column, Stock, StockError }
import ../core/units { AccountId, StationId }
import ./sites

pub fn add_routes(edit router: http.Router<Text>) {
  router.query("GET /stations/:id/stock", show_stock)
  router.query("GET /stations/:id/journal", list_entries)
  router.query("GET /ledger", show_totals)
}

data StockRow is Row { id: StationId, held: Stock }

pub fn open_books(edit tx: Tx, id: StationId) {
  tx.insert(access.stocks_for_ledger(), StockRow { id, held: Stock.empty() })
}

pub fn stock_of(edit tx: Tx, id: StationId) -> Stock {
  error.found(tx.find<StockRow>(access.stocks(), id)).held
}

data Entry is Json, Row {
  id: Int,
  account_id: AccountId,
  at: Moment,
  kind: Column,
  cases: Int,
  note: Text,
}

// Saves a station's stock, with an entry in the journal for each column that has changed.
pub fn save(edit tx: Tx, caller: Crew, id: StationId, before: Stock, after: Stock, note: Str = "") {
  tx.save(access.stocks_for_ledger(), StockRow { id, held: before }, StockRow { id, held: after })
  for kind in Column.all {
    cases = after.total(kind) - before.total(kind)
    if cases == 0 { continue }
    tx.execute("""
      insert into {access.entries_for_ledger()} (station_id, account_id, at, kind, cases, note)
      values ({id}, {access.account_of(caller)}, now(), {kind}, {cases}, {note})
      """)
  }
}

// The total may be zero because a delivery was taken back, which only the journal shows.
pub fn has_had_delivery(edit tx: Tx, id: StationId, held: Stock) -> Bool {
  held.delivered > 0
    or tx.one<Int>("""
      select id from {access.entries()}
      where station_id = {id} and kind = {Column.delivered} and cases < 0 limit 1
      """)
      is not none
}

pub fn refusal(reason: StockError) -> error.Error {
  match reason {
    :not_enough_stock =>
      error.conflict("the station doesn't have that many cases", code: "not_enough_stock")
    :out_of_range =>
      error.conflict("a total would be under zero or over a billion", code: "out_of_range")
  }
}

// Adds to one column of the stock that the site had `before`, and returns what it has now.
pub fn record(
  edit tx: Tx,
  caller: Crew,
  id: StationId,
  before: Stock,
  column: Column,
  cases: Change,
  note: Str = "",
) -> Stock {
  var after = before
  after.record(column, cases) catch reason { fail refusal(reason) }
  save(edit tx, caller, id, before, after, note)
  after
}

fn show_stock(_: Crew, edit tx: Tx, id: StationId) -> Stock { stock_of(edit tx, id) }

fn list_entries(_: Crew, edit tx: Tx, id: StationId, paging: owned.Wanted<200>) -> db.Page<Entry> {
  site = sites.get(edit tx, id)
  tx.page<Entry>(access.entries().where("station_id = {site.id}"), "id", paging.page())
}

data Totals is Json, Row {
  delivered: Int,
  at_stations: Int,
  at_depots: Int,
  on_vans: Int,
  opened: Int,
  written_off: Int,
}

fn show_totals(_: Crew, edit tx: Tx) -> Totals {
  row.required(tx.one<Totals>("""
    select delivered, at_stations, at_depots, on_vans, opened,
      lost_at_sites + lost_on_vans as written_off
    from (
      select coalesce(sum(delivered), 0)::bigint as delivered,
        coalesce(sum(on_hand) filter (where not is_depot), 0)::bigint as at_stations,
        coalesce(sum(on_hand) filter (where is_depot), 0)::bigint as at_depots,
        coalesce(sum(opened), 0)::bigint as opened,
        coalesce(sum(written_off), 0)::bigint as lost_at_sites
      from {access.stocks()} join {access.sites()} on station.id = stock.id
    ) sites, (
      select coalesce(sum(on_board), 0)::bigint as on_vans,
        coalesce(sum(written_off), 0)::bigint as lost_on_vans
      from {access.moves()}
    ) vans
    """))
}
