import ./samples { count_at, course_with, minute, two_markers }

test "a runner arrives no sooner than the counts that they had yet to join allow" {
  timetable = Timetable(two_markers())
  expect timetable.arrival(1, 12_000, 240) == minute(48)
  expect timetable.arrival(2_000, 12_000, 240) == minute(58)
  expect timetable.arrival(6_001, 12_000, 240) == minute(78)
  expect timetable.arrival(10_000, 12_000, 600) == minute(120)
}

test "a count is low if more were counted further on, before the fast pace could get there" {
  (seen, due) = each(
    (count_at(15_000, 89, 4_001), 48),
    (count_at(15_000, 90, 4_001), 78),
    (count_at(15_000, 89, 4_000), 78),
  )

  timetable = Timetable(course_with([count_at(10_000, 70, 4_000), seen]))
  expect timetable.arrival(5_000, 12_000, 240) == minute(due)
}
