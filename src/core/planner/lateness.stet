// The step that turns the loads, at their final sizes, into moves and late moves.
part of planner

// A plan that has no sweeps yet, and the board with its moves booked on it.
data Draft { plan: Plan, booked: Board }

// Says which of the choices are in time and which are late, and what they leave unmet.
fn sort_out_late_moves(board: Board, choices: [Choice]) -> Draft {
  claim every each in result.plan.moves { each.trip.keeps_off_closed_roads(board.network) }
  claim every each in result.plan.late_moves { each.trip.keeps_off_closed_roads(board.network) }
  claim result.plan.sweeps.is_empty() and is_draft(result.booked, board, result.plan.jobs())
  claim are_in_time(board, result.plan.moves)
  claim is_permutation(result.plan.relief(), choices.map(each => each.order))

  // Late moves are booked last, so that no other is only in time because of one of them.
  var booked = copy board, moves = List<Suggestion>(), late = List<Order>()
  for at, choice in choices {
    invariant is_draft(booked, board, jobs_for(moves)) and are_in_time(board, moves)
    invariant is_permutation(orders_in(moves) + late, choices[..at].map(each => each.order))

    order = choice.order
    if booked.deadline(order.to_station_id) is some(deadline) and choice.ready_at <= deadline {
      spec before = booked
      trip = book(edit booked, order, may_be_late: false)
      next = Suggestion { order, deadline: shown_deadline(deadline), trip }
      proof extends_draft(before, booked, board, jobs_for(moves), order, next.trip)
      moves.push(next)
    } else {
      late.push(order)
    }
  }

  var late_moves = List<Suggestion>()
  for at, order in late {
    invariant is_draft(booked, board, jobs_for(moves + late_moves))
    invariant every each in late_moves { each.trip.keeps_off_closed_roads(board.network) }
    invariant orders_in(late_moves) == late[..at]

    deadline = shown_deadline(booked.last_runner_at(booked.outlook(order.to_station_id)))
    spec before = booked
    next = Suggestion { order, deadline, trip: book(edit booked, order, may_be_late: true) }
    proof extends_draft(before, booked, board, jobs_for(moves + late_moves), order, next.trip)
    late_moves.push(next)
  }

  unmet = booked.outlooks.filter_map(each => unmet_at(booked, each))
  Draft { plan: Plan { moves, late_moves, unmet }, booked }
}

fn unmet_at(board: Board, outlook: Outlook) -> Unmet? {
  gap = try board.gap_before_last_runner(outlook)
  Unmet { station_id: outlook.station.id, cases: gap.cases, reason: obstacle(board, outlook) }
}

fn obstacle(board: Board, destination: Outlook) -> Obstacle {
  sources = board.sites().filter(source => may_supply(source, destination))
  if sources.all(source => board.cases_available(source) == 0) { return :no_leftovers }
  if board.vans.any(van => board.is_free(van)) { :out_of_reach } else { :no_free_van }
}
