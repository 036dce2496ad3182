// Captains report the cases that they've opened.
import error
import json { Json }
import server/db { Tx }
import server/http
import server/verbs { Verbs }
import ../access { Crew }
import ../core/stock { Stock }
import ../core/units { Cases, StationId }
import ./ledger
import ./stations

pub fn add_routes(edit router: http.Router<Text>) {
  router.change("POST /stations/:id/reports", add_report)
}

// `opened` is the total so far, so a report that's lost or sent twice can't put the books wrong.
data NewReport is Json { opened: Cases, at: Moment? = none, is_correction: Bool = false }

fn add_report(caller: Crew, edit tx: Tx, id: StationId, new: NewReport) -> Stock {
  reports = access.reports_for(caller, stations.get(edit tx, id).captain_id)
  now = Clock.now()
  at = new.at else now
  if at > now {
    fail error.conflict("a report can't be from the future", code: "wrong_time")
  }

  more = new.opened - ledger.stock_of(edit tx, id).opened
  last_at = tx.one<Moment>("select at from {reports} where id = {id}")
  if not new.is_correction and (more < 0 or at < (last_at else at)) {
    fail error.conflict("only a correction can be lower or older than the last", code: "old_report")
  }

  held = ledger.record(edit tx, caller, id, :opened, ledger.Amount { cases: more })
  tx.execute("""
    insert into {reports} (id, at) values ({id}, {at})
    on conflict (id) do update set at = excluded.at
    """)

  // A correction may show that the station never did run dry.
  tx.execute("""
    update {reports} set dry_at = null, dry_opened = null
    where id = {id} and dry_opened > {new.opened}
    """)
  if more > 0 and held.on_hand == 0 {
    tx.execute("""
      update {reports} set dry_at = {at}, dry_opened = {new.opened}
      where id = {id} and dry_at is null
      """)
  }

  held
}
