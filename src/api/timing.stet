// The markers along the course, and the timing staff's counts of the runners who have passed them.
import error
import json { Json }
import sql { Row }
import server/db { Tx }
import server/http { Created }
import server/row
import server/verbs { Verbs }
import ../access { Chief, Crew }
import ../core/count_checks { Doubt, Flaw }
import ../core/course { Count, Course }
import ../core/units { MarkerId, Meters, Runners }
import ./quotas
import ./races

pub fn add_routes(edit router: http.Router<Text>) {
  router.read("GET /markers", list_markers)
  router.change("POST /markers", add_marker)
  router.change("DELETE /markers/:id", remove_marker)
  router.query("GET /markers/:id/counts", list_counts)
  router.change("POST /markers/:id/counts", add_count)
  router.change("DELETE /counts/:id", remove_count)
}

pub fn load_course(edit tx: Tx) -> Course {
  race = races.current(edit tx)
  counts = tx.all<Count>("""
    select meters, at, passed, is_last
    from {access.counts()} join {access.markers()} on marker.id = marker_id
    """)
  Course { race, counts }
}

data Marker is Json, Row { id: MarkerId, meters: Meters }
data NewMarker is Json { meters: Meters }

fn list_markers(_: Crew) -> List<Marker> {
  db.all<Marker>("select * from {access.markers()} order by meters")
}

fn add_marker(chief: Chief, edit tx: Tx, new: NewMarker) -> Created<Marker> {
  quotas.check_under(edit tx, "select count(*) from {access.markers()}", quotas.markers)
  Created(
    row.required(
      tx.execute_one<Marker>(
        "insert into {access.markers_for(chief)} (meters) values ({new.meters}) returning *"
      )
    )
  )
}

// Its counts go with it.
fn remove_marker(chief: Chief, edit tx: Tx, id: MarkerId) {
  tx.must_change("delete from {access.markers_for(chief)} where id = {id}")
}

data SavedCount is Json, Row { id: Int, at: Moment, passed: Runners, is_last: Bool }

fn SavedCount.count_at(self, marker: Marker) -> Count {
  Count { meters: marker.meters, at: @at, passed: @passed, is_last: @is_last }
}

fn get_marker(edit tx: Tx, id: MarkerId) -> Marker {
  error.found(tx.find<Marker>(access.markers(), id))
}

fn counts_at(edit tx: Tx, marker: Marker) -> List<SavedCount> {
  tx.all<SavedCount>(
    "select * from {access.counts()} where marker_id = {marker.id} order by at, id"
  )
}

fn list_counts(_: Crew, edit tx: Tx, id: MarkerId) -> List<SavedCount> {
  marker = get_marker(edit tx, id)
  counts_at(edit tx, marker)
}

// `passed` is the total so far. A count that's entered late says when it was taken.
data NewCount is Json { passed: Runners, at: Moment? = none, is_last: Bool = false }

fn add_count(caller: Crew, edit tx: Tx, id: MarkerId, new: NewCount) -> Created<SavedCount> {
  counts = access.counts_for(caller)
  marker = get_marker(edit tx, id)
  others = counts_at(edit tx, marker).map(saved => saved.count_at(marker))
  race = races.current(edit tx)
  now = Clock.now()
  count = Count {
    meters: marker.meters,
    at: new.at else now,
    passed: new.passed,
    is_last: new.is_last,
  }

  if count_checks.flaw(count, race, others, now) is some(flaw) { fail flaw_refusal(flaw) }

  quotas.check_under(
    edit tx,
    "select count(*) from {counts} where marker_id = {id}",
    quotas.counts_per_marker,
  )

  // Only a last count reads the other markers' counts, so that the rest don't conflict with them.
  highest = if new.is_last { highest_count(edit tx) } else { 0 }
  if count_checks.doubt(count, race, highest) is some(doubt) { fail doubt_refusal(doubt) }

  Created(row.required(tx.execute_one<SavedCount>("""
    insert into {counts} (marker_id, at, passed, is_last)
    values ({id}, {count.at}, {count.passed}, {count.is_last}) returning *
    """)))
}

fn highest_count(edit tx: Tx) -> Runners {
  row.required(tx.one<Runners>("select coalesce(max(passed), 0) from {access.counts()}"))
}

fn flaw_refusal(reason: Flaw) -> error.Error {
  match reason {
    :wrong_time =>
      error.conflict("a count's time has to be between the start and now", "wrong_time")
    :too_many_runners =>
      error.conflict("that's more runners than are in the race", "too_many_runners")
    :last_under_half =>
      error.conflict("a last count needs at least half of the runners", "too_few_runners")
    :count_falls =>
      error.conflict("a marker's total can't fall: delete the wrong count", "count_falls")
  }
}

fn doubt_refusal(reason: Doubt) -> error.Error {
  match reason {
    :too_soon => error.conflict("that many runners can't have reached the marker yet", "too_soon")
    :too_few_runners => error.conflict(
      "too many may still be running for that to be the last count",
      "too_few_runners",
    )
  }
}

fn remove_count(caller: Crew, edit tx: Tx, id: Int) {
  tx.must_change("delete from {access.counts_for(caller)} where id = {id}")
}
