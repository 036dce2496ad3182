import ./samples { count_at, course_with, minute, two_markers }

test "a runner has only certainly passed a point once they're counted at it or beyond it" {
  expect two_markers().counted_past(5_000, minute(50)) == 6_000
  expect two_markers().counted_past(5_000, minute(49)) == 2_000
  expect two_markers().counted_past(5_001, minute(50)) == 1_000
  expect two_markers().counted_past(10_001, minute(500)) == 0
}

test "runners likely keep their pace after a marker, and pass it steadily between counts" {
  expect two_markers().likely_past(6_250, minute(50)) == 4_000
  expect two_markers().likely_past(20_000, minute(90)) == 500
  expect two_markers().likely_past(5_000, minute(35)) == 3_000
  expect two_markers().likely_past(2_500, minute(50)) == 8_000
  expect two_markers().likely_past(2_500, minute(-1)) == 0
  expect course_with([]).likely_past(2_500, minute(50)) == 0
}

test "runners cross the start line steadily, and never fewer than are counted further on" {
  waves = [count_at(0, 10, 1_000), count_at(0, 30, 3_000)]
  expect course_with(waves).likely_past(0, minute(20)) == 2_000
  expect course_with(waves).likely_past(1_000, minute(20)) == 0
  expect course_with(waves + [count_at(5_000, 20, 0)]).likely_past(1_000, minute(20)) == 1_600
  expect course_with(waves + [count_at(5_000, 40, 4_000)]).likely_past(1_000, minute(40)) == 4_000
}

test "a last count takes the dropouts out of the field, but never someone who is counted later" {
  last = Count { ..count_at(5_000, 60, 9_800), is_last: true }
  expect two_markers().runners_in_race() == 10_000
  expect course_with([last]).runners_in_race() == 9_800
  expect course_with([last, count_at(10_000, 110, 9_850)]).runners_in_race() == 9_850
}

test "the likely number is never below the certain one" (
  course: Course,
  meters: Meters,
  at: Moment,
) {
  expect course.likely_past(meters, at) >= course.counted_past(meters, at)
}

test "runners likely pass a marker from when the leaders could, whatever was counted before" {
  course = course_with([count_at(5_000, 10, 0), count_at(5_000, 30, 1_000)])
  expect course.likely_past(5_000, minute(20)) == 0
  expect course.likely_past(5_000, minute(25)) == 500

  quick = course_with([count_at(5_000, 10, 100), count_at(5_000, 30, 300)])
  expect quick.likely_past(5_000, minute(15)) == 150
}
