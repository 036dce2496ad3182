// Captains report the cases that they've opened, and each station keeps a log for its forecast.
import error
import json { Json }
import sql { Row }
import server/db { Tx }
import server/http
import server/verbs { Verbs }
import ../access { Crew }
import ../core/report { DrySpell, Event, Kind, Log, Report, Supply }
import ../core/stock { Stock }
import ../core/units { Cases, StationId }
import ./ledger
import ./stations

pub fn add_routes(edit router: http.Router<Text>) {
  router.change("POST /stations/:id/reports", add_report)
}

// `opened` is the total so far, so a report that's lost or sent twice can't put the books wrong.
data NewReport is Json { opened: Cases, at: Moment? = none, is_correction: Bool = false }

fn add_report(caller: Crew, edit tx: Tx, id: StationId, new: NewReport) -> Stock {
  reports = access.reports_for(caller, stations.get(edit tx, id).captain_id)
  now = Clock.now()
  at = new.at else now
  if at > now {
    fail error.conflict("a report can't be from the future", code: "wrong_time")
  }

  more = new.opened - ledger.stock_of(edit tx, id).opened
  before = log_of(edit tx, id)
  if not new.is_correction and (more < 0 or at < (before.last?.at else at)) {
    fail error.conflict("only a correction can be lower or older than the last", code: "old_report")
  }

  held = ledger.record(edit tx, caller, id, :opened, ledger.Amount { cases: more })
  tx.execute("""
    insert into {reports} (id, at) values ({id}, {at})
    on conflict (id) do update set at = excluded.at
    """)

  made = Report { at, opened: new.opened }
  note(edit tx, id, before, Event.of_report(made, new.is_correction, held))
  held
}

// Notes a change to a station's stock, if it may bear on when its table was empty.
pub fn note_stock(edit tx: Tx, id: StationId, was: Stock, now: Stock) {
  kind = kind_of_change(edit tx, id, was, now) else return
  if not stations.has(edit tx, id) { return }  // A depot has no table to run dry.

  note(edit tx, id, log_of(edit tx, id), Event.of_change(kind, Clock.now(), was, now))
}

fn kind_of_change(edit tx: Tx, id: StationId, was: Stock, now: Stock) -> Kind? {
  if now.delivered > was.delivered {
    return if ledger.is_first_delivery(edit tx, id, was) { :first_delivery } else { :restock }
  }

  if now.received > was.received { return :restock }
  if now.delivered < was.delivered { return :delivery_taken_back }
  if now.written_off > was.written_off { return :write_off }
  if now.written_off < was.written_off { return :write_off_taken_back }
  none
}

// The dry spells are saved as well as the events, so that a forecast needn't read those.
fn note(edit tx: Tx, id: StationId, before: Log, event: Event) {
  tx.insert(access.events_for_reports(), EventRow { station_id: id, event })
  var after = copy before
  if before.is_revised_by(event) { after = replayed_log(edit tx, id) } else { after.add(event) }
  save_dry_spells(edit tx, id, before, after)
}

// ## Rows

data EventRow is Row { station_id: StationId, event: Event }

data LastRow is Row { id: StationId, report: Report }

data SpellRow is Row {
  station_id: StationId,
  reported_at: Moment?,
  opened: Cases?,
  ends_at: Moment,
  supply: Supply,
}

fn SpellRow.report(self) -> Report? { Report { at: try @reported_at, opened: try @opened } }

fn last_reports() -> sql.Rows<LastRow> {
  """
    select report.id, at, opened
    from {access.reports()} join {access.stocks()} on stock.id = report.id
    """
}

fn logs_of(lasts: [LastRow], spells: [SpellRow]) -> Map<StationId, Log> {
  var logs = Map.of(lasts, row => (row.id, Log { last: row.report }))
  for row in spells {
    spell = DrySpell { after: row.report(), until: row.ends_at, supply: row.supply }
    logs.get_or_insert(row.station_id, Log {}).dry_spells.push(spell)
  }

  logs
}

// It leaves out a station whose log is empty.
pub fn load_logs(edit tx: Tx) -> Map<StationId, Log> {
  lasts = tx.all<LastRow>("select * from {last_reports()} lasts")
  logs_of(lasts, tx.all<SpellRow>("select * from {access.dry_spells()} order by id"))
}

// This reads no other station's rows, so that their reports don't conflict with it.
fn log_of(edit tx: Tx, id: StationId) -> Log {
  lasts = tx.all<LastRow>("select * from {last_reports()} lasts where id = {id}")
  spells =
    tx.all<SpellRow>("select * from {access.dry_spells()} where station_id = {id} order by id")
  logs_of(lasts, spells).swap_remove(id) else Log {}
}

fn replayed_log(edit tx: Tx, id: StationId) -> Log {
  lasts = tx.all<LastRow>("select * from {access.inherited_reports()} where id = {id}")
  spells = tx.all<SpellRow>(
    "select * from {access.inherited_spells()} where station_id = {id} order by id"
  )
  events =
    tx.all<Event>("select * from {access.events_for_reports()} where station_id = {id} order by id")
  report.replay(logs_of(lasts, spells).swap_remove(id) else Log {}, events)
}

fn save_dry_spells(edit tx: Tx, id: StationId, before: Log, after: Log) {
  if after.dry_spells == before.dry_spells { return }

  rows = access.dry_spells_for_reports()
  tx.execute("delete from {rows} where station_id = {id}")
  _ = tx.insert_all(rows, after.dry_spells.map(spell => SpellRow {
    station_id: id,
    reported_at: spell.after?.at,
    opened: spell.after?.opened,
    ends_at: spell.until,
    supply: spell.supply,
  }))
}
