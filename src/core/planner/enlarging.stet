// The two steps that make the chosen loads larger: filling up, and then extra cases.
part of planner

// A shortage tends to grow while its van is on the way, so a van that's going anyway goes full.
fn fill_up(chosen: Chosen) -> List<Choice> {
  // They're the loads that were chosen, and only one from a finished station may be any larger.
  claim result.size == chosen.choices.size
  claim every at, load in chosen.choices {
    id = load.order.from_station_id
    is_finished =
      chosen.booked.outlooks.any(each => each.station.id == id and each.runners_to_come == 0)
    result[at].order == Order { ..load.order, cases: result[at].order.cases }
      and (is_finished or result[at].order.cases == load.order.cases)
  }

  var choices = copy chosen.choices, unwanted = unwanted_cases(chosen.booked)
  for edit choice in choices {
    edit left = unwanted.get(choice.order.from_station_id) else continue
    more = min(left, choice.capacity - choice.order.cases)
    choice.order.cases += more
    left -= more
  }

  choices
}

// What would otherwise be left at stations that have seen their last runner.
fn unwanted_cases(board: Board) -> Map<StationId, Int> {
  finished = board.outlooks.filter(outlook => outlook.runners_to_come == 0)
  Map.of(finished, outlook => (outlook.station.id, board.cases_available(:station(outlook))))
}

// The extra only comes from what a source can spare after all of the choices, so it takes nothing
// from the source's runners or from another move.
fn add_extra_cases(board: Board, take choices: List<Choice>, extra_cases: Cases) -> List<Choice> {
  claim result.size == (old choices).size
  claim every at, chosen in old choices { is_enlarged(result[at].order, chosen.order, extra_cases) }
  claim if extra_cases == 0 { result == old choices }

  for at in 0..choices.size {
    Choice { order, capacity, .. } = choices[at]
    sharing = choices.filter(each => each.order.from_station_id == order.from_station_id)
    available = board.cases_available(board.site(order.from_station_id))
    left = available - sharing.sum(each => Int(each.order.cases))
    choices[at].order.cases += Cases(min(extra_cases, min(left, capacity - order.cases)))
  }

  choices
}
