import ./samples { count_at, course_with, minute }

// It's an hour after the gun, and the marker counted 6,000 at minute 30.
fn flaw_of(minutes: Int, passed: Runners, is_last: Bool = false) -> Flaw? {
  count = Count { ..count_at(5_000, minutes, passed), is_last }
  flaw(count, course_with([]).race, others: [count_at(5_000, 30, 6_000)], now: minute(60))
}

test "a count may be from the gun until now, and of nobody up to the whole field" {
  expect flaw_of(0, 0) is none and flaw_of(60, 10_000) is none
  expect flaw_of(each(-1, 61), 6_000) == :wrong_time
}

test "of a count's flaws, the first is given" {
  expect flaw_of(61, 10_001) == :wrong_time
  expect flaw_of(29, 10_001) == :too_many_runners
  expect flaw_of(30, 4_999, is_last: true) == :last_under_half
  expect flaw_of(30, 5_000, is_last: true) == :count_falls
}
