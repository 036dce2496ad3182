import ./forecast { Outlook }
import ./samples { course_with, minute, order_of, station_at }

// An order for 80 cases, from a station that has 450 and needs 400.
fn at_pickup() -> (Move, Stock, Outlook) {
  var source = Stock.empty()
  source.record(:delivered, 450)
  outlooks = forecast.project(course_with([]), [station_at(5, 450)], minute(0))
  (Move(MoveId(1), order_of(1, 5, 30, 80)), source, outlooks[0])
}

test "a van takes no more than was ordered, than it holds, or than the station can spare" {
  var (job, source, outlook) = at_pickup()
  expect job.load(81, 100, edit source, :station(outlook)) fails MoveError.more_than_ordered
  expect job.load(50, 49, edit source, :station(outlook)) fails MoveError.over_capacity
  expect job.load(51, 100, edit source, :station(outlook)) fails MoveError.not_spare
  job.load(50, 50, edit source, :station(outlook))
  expect source.on_hand == 400 and job.on_board == 50
}

test "a load has to be accounted for in full, and only once" {
  var (job, source, outlook) = at_pickup()
  var destination = Stock.empty()
  expect job.unload(0, 0, none, edit destination) fails MoveError.wrong_state
  job.load(50, 100, edit source, :station(outlook))
  expect job.cancel() fails MoveError.wrong_state
  expect job.unload(48, each(0, 3), none, edit destination) fails MoveError.wrong_total

  job.unload(48, 2, none, edit destination)
  expect destination.on_hand == 48 and job.written_off == 2
  expect job.unload(48, 2, none, edit destination) fails MoveError.wrong_state
  expect job.redirect(StationId(5)) fails MoveError.wrong_state
}
