import ./course { Count }
import ./samples {
  count_at, course_with, log_after, minute, opened_by, reported, restocked, station_at,
}

// The outlook for the last of the stations, an hour into the race.
fn last_outlook(counts: [Count], stations: [Station]) -> Outlook {
  project(course_with(counts), stations, minute(60))[stations.size - 1]
}

fn timetable_with(counts: [Count]) -> Timetable { Timetable(course_with(counts)) }

test "before any report, a station needs what was planned" {
  expect last_outlook([], [station_at(5, 450)]).cases_spare() == 50

  short = last_outlook([], [station_at(30, 300)])
  expect short.cases_short() == 100 and short.cases_spare() == 0
  expect short.runs_dry_at(timetable_with([])) == minute(120)
  expect short.runs_dry_at(timetable_with([]), extra: 100) is none
}

test "a station runs dry when the first runner whom it can't serve arrives" {
  short = last_outlook([], [station_at(30, 300)])  // That's enough for 7,500.
  expect short.runs_dry_at(timetable_with([count_at(5_000, 60, 7_500)])) == minute(160)
  expect short.runs_dry_at(timetable_with([count_at(5_000, 60, 7_501)])) == minute(120)
}

test "a station that has served a fair sample goes by its own use" {
  seen = last_outlook([count_at(5_000, 60, 8_000)], [station_at(5, 300, opened_by(60, 160))])
  expect seen.runners_to_come == 2_000 and seen.cases_needed() == 40
  expect seen.cases_spare() == 260 and seen.has_crowd_passed
}

test "leaders who take nothing don't free a station's stock" {
  seen = last_outlook([count_at(5_000, 60, 25)], [station_at(5, 400, opened_by(60, 0))])
  expect seen.cases_spare() == 4 and not seen.has_crowd_passed
}

test "cases that were probably opened since the last report aren't spare" {
  counts = [count_at(5_000, 30, 4_000), count_at(5_000, 60, 9_000)]
  seen = last_outlook(counts, [station_at(5, 300, opened_by(30, 160))])
  expect seen.cases_needed() == 40 and seen.cases_spare() == 60
}

test "runners who have only probably passed still have stock kept for them" {
  counts = [count_at(4_000, 60, 10_000), count_at(6_000, 60, 0)]
  seen = last_outlook(counts, [station_at(5, 400, opened_by(60, 10))])
  expect seen.runners_to_come == 2_728 and seen.cases_spare() == 0 and seen.cases_short() == 0
}

test "heavy use early on raises a later station's need, and light use doesn't lower it" {
  (counts, later) = ([count_at(5_000, 60, 5_000)], station_at(30, 400))
  expect last_outlook(counts, [station_at(5, 900, opened_by(60, 300)), later]).cases_needed() == 600
  expect last_outlook(counts, [station_at(5, 900, opened_by(60, 100)), later]).cases_needed() == 400
}

test "a spell with nothing to hand out doesn't make a restocked station look well off" {
  counts = [count_at(5_000, 30, 4_000), count_at(5_000, 60, 8_000)]
  log = log_after([
    reported(30, 200, supply: 200),
    restocked(60, supply: 200),
    reported(60, 200, supply: 300),
  ])
  seen = last_outlook(counts, [Station { ..station_at(5, 100), log }])
  expect seen.cases_needed() == 100 and seen.cases_spare() == 0
}

test "cases that come before anyone has gone without leave a station to go by its own use" {
  counts = [count_at(5_000, 15, 0), count_at(5_000, 30, 2_000), count_at(5_000, 60, 8_000)]
  log = log_after([
    reported(-60, 0, supply: 0),
    restocked(-30, supply: 0),
    restocked(30, supply: 200),
    reported(60, 160, supply: 300),
  ])

  seen = last_outlook(counts, [Station { ..station_at(5, 140), log }])
  expect seen.cases_needed() == 40 and seen.cases_spare() == 100
}

test "once the last runner has passed, everything is spare and nothing is short" {
  counts = [Count { ..count_at(5_000, 55, 9_700), is_last: true }]
  expect last_outlook(counts, [station_at(5, 120, opened_by(60, 380))]).cases_spare() == 120

  silent = last_outlook(counts, [station_at(5, 120)])
  expect silent.cases_short() == 0 and silent.runs_dry_at(timetable_with(counts)) is none
}

test "no station is both short and spare" (course: Course, stations: List<Station>, now: Moment) {
  for seen in project(course, stations, now) {
    expect seen.cases_short() == 0 or seen.cases_spare() == 0
    expect (seen.cases_short() == 0) == (seen.runs_dry_at(Timetable(course)) is none)
  }
}

test "a timer who checks in at the finish doesn't put the crowd past an early station" {
  course = course_with([count_at(40_000, 1, 0)])
  seen = project(course, [station_at(10, 100, opened_by(5, 0))], minute(5))[0]
  expect seen.runners_to_come == 10_000 and seen.cases_short() == 300
  expect seen.runs_dry_at(Timetable(course)) == minute(40)
}

test "of two stations at one spot, the one with the heavier use sets a later one's need" {
  (light, heavy) = (station_at(5, 900, opened_by(60, 100)), station_at(5, 900, opened_by(60, 300)))
  for earlier in [[light, heavy], [heavy, light]] {
    stations = [earlier[0], earlier[1], station_at(30, 400)]
    expect last_outlook([count_at(5_000, 60, 5_000)], stations).cases_needed() == 600
  }
}
