// Captains report the cases that they've opened, and each station keeps a log for its forecast.
import error
import json { Json }
import sql { Row }
import server/db { Tx }
import server/http
import server/verbs { Verbs }
import ../access { Crew }
import ../core/report { DrySpell, Event, Kind, Log, Refusal, Report, Supply }
import ../core/stock { Stock }
import ../core/units { Cases, StationId }
import ./ledger
import ./stations

pub fn add_routes(edit router: http.Router<Text>) {
  router.change("POST /stations/:id/reports", add_report)
}

// `opened` is the total so far, so a report that's lost or sent twice can't put the books wrong.
data NewReport is Json { opened: Cases, at: Moment? = none, is_correction: Bool = false }

fn add_report(caller: Crew, edit tx: Tx, id: StationId, new: NewReport) -> Stock {
  reports = access.reports_for(caller, stations.get(edit tx, id).captain_id)
  now = Clock.now()
  made = Report { at: new.at else now, opened: new.opened }
  log = log_of(edit tx, id)
  if log.refusal(made, new.is_correction, now) is some(reason) { fail refusal(reason) }

  before = ledger.stock_of(edit tx, id)
  after = ledger.record(edit tx, caller, id, before, :opened, made.opened - before.opened)
  tx.execute("""
    insert into {reports} (id, at) values ({id}, {made.at})
    on conflict (id) do update set at = excluded.at
    """)

  note(edit tx, id, log, Event.of_report(made, new.is_correction, after))
  after
}

fn refusal(reason: Refusal) -> error.Error {
  match reason {
    :wrong_time => error.conflict("a report can't be from the future", "wrong_time")
    :old_report =>
      error.conflict("only a correction can be lower or older than the last", "old_report")
  }
}

// Notes a delivery, an unloading or a write-off, which may bear on when the table was empty. One of
// 0 cases isn't an event, and a depot has no table to run dry.
pub fn note_stock(edit tx: Tx, id: StationId, kind: Kind, before: Stock, after: Stock) {
  if after == before or not stations.has(edit tx, id) { return }

  note(edit tx, id, log_of(edit tx, id), Event.of_change(kind, Clock.now(), before, after))
}

// The dry spells are saved as well as the events, so that a forecast needn't read those.
fn note(edit tx: Tx, id: StationId, before: Log, event: Event) {
  tx.insert(access.events_for_reports(), EventRow { station_id: id, event })
  var after = copy before
  if before.is_revised_by(event) { after = replayed_log(edit tx, id) } else { after.add(event) }
  save_dry_spells(edit tx, id, before, after)
}

// ## Rows

data EventRow is Row { station_id: StationId, event: Event }

data LastRow is Row { id: StationId, report: Report }

data SpellRow is Row {
  station_id: StationId,
  reported_at: Moment?,
  opened: Cases?,
  ends_at: Moment,
  supply: Supply,
}

fn SpellRow.report(self) -> Report? { Report { at: try @reported_at, opened: try @opened } }

fn last_reports() -> sql.Rows<LastRow> {
  """
    select report.id, at, opened
    from {access.reports()} join {access.stocks()} on stock.id = report.id
    """
}

fn logs_of(lasts: [LastRow], spells: [SpellRow]) -> Map<StationId, Log> {
  var logs = Map.of(lasts, row => (row.id, Log { last: row.report }))
  for row in spells {
    spell = DrySpell { after: row.report(), until: row.ends_at, supply: row.supply }
    logs.get_or_insert(row.station_id, Log {}).dry_spells.push(spell)
  }

  logs
}

// It leaves out a station whose log is empty.
pub fn load_logs(edit tx: Tx) -> Map<StationId, Log> {
  lasts = tx.all<LastRow>("select * from {last_reports()} lasts")
  logs_of(lasts, tx.all<SpellRow>("select * from {access.dry_spells()} order by id"))
}

// This reads no other station's rows, so that their reports don't conflict with it.
fn read_log<L: sql.Named, S: sql.Named>(
  edit tx: Tx,
  id: StationId,
  lasts: sql.Rows<L>,
  spells: sql.Rows<S>,
) -> Log {
  last = tx.all<LastRow>("select * from {lasts} where id = {id}")
  own = tx.all<SpellRow>("select * from {spells} where station_id = {id} order by id")
  logs_of(last, own).swap_remove(id) else Log {}
}

fn log_of(edit tx: Tx, id: StationId) -> Log {
  read_log(edit tx, id, last_reports(), access.dry_spells())
}

fn replayed_log(edit tx: Tx, id: StationId) -> Log {
  inherited = read_log(edit tx, id, access.inherited_reports(), access.inherited_spells())
  events =
    tx.all<Event>("select * from {access.events_for_reports()} where station_id = {id} order by id")
  report.replay(inherited, events)
}

fn save_dry_spells(edit tx: Tx, id: StationId, before: Log, after: Log) {
  if after.dry_spells == before.dry_spells { return }

  rows = access.dry_spells_for_reports()
  tx.execute("delete from {rows} where station_id = {id}")
  _ = tx.insert_all(rows, after.dry_spells.map(spell => SpellRow {
    station_id: id,
    reported_at: spell.after?.at,
    opened: spell.after?.opened,
    ends_at: spell.until,
    supply: spell.supply,
  }))
}
