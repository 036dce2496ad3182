// The terms that the planner's claims use, and the lemmas that prove them. None of this runs.
part of planner

spec fn jobs_for(suggestions: [Suggestion]) -> [Booking] {
  suggestions.map(each => Booking(each.order, each.trip))
}

// All that it offers, in the sequence that the chief orders it.
spec fn Plan.jobs(self) -> [Booking] {
  jobs_for(@moves + @late_moves) + @sweeps.map(each => Booking(each.order, each.trip))
}

// The orders of its moves and late moves.
spec fn Plan.relief(self) -> [Order] { orders_in(@moves) + orders_in(@late_moves) }

spec fn orders_in(suggestions: [Suggestion]) -> [Order] { suggestions.map(each => each.order) }

// No van has two of the jobs, or one of them and a move under way, or more than it can carry.
pub spec fn has_a_van_for_each(board: Board, jobs: [Booking]) -> Bool {
  every at, each in jobs {
    board.has_van_for(each.order, board.bookings)
      and every earlier in 0..at { jobs[earlier].order.van_id != each.order.van_id }
  }
}

// Each source keeps what it needs, even if all of these jobs and all of those that are already
// ordered are loaded in full.
pub spec fn leaves_each_source_enough(board: Board, jobs: [Booking]) -> Bool {
  every each in jobs {
    id = each.order.from_station_id
    board.site(id).can_do_without(cases_promised(board.bookings + jobs, id))
  }
}

// No depot that gets one of these jobs is overfilled, even if they and all of the moves under way
// arrive in full, and nothing leaves it.
pub spec fn overfills_no_depot(board: Board, jobs: [Booking]) -> Bool {
  every each in jobs {
    id = each.order.to_station_id
    if board.depot(id) is some(depot) {
      depot.on_hand + cases_bound_for(board.bookings + jobs, id) <= depot.fill_to
    }
  }
}

// Each is in time with no help but from the moves under way, and those that are listed before it.
pub spec fn are_in_time(board: Board, suggestions: [Suggestion]) -> Bool {
  every at, each in suggestions {
    loads = board.bookings + jobs_for(suggestions[..at])
    board.is_in_time(each.order.to_station_id, each.trip.ready_at, loads)
  }
}

spec fn cases_sent(choices: [Choice], id: StationId) -> Int {
  choices.sum(each => if each.order.to_station_id == id { each.order.cases } else { 0 })
}

// ## Booking one job after another

// `booked` is the board with these jobs booked on it, and they keep the rules.
spec fn is_draft(booked: Board, board: Board, jobs: [Booking]) -> Bool {
  booked.has_same_race(board)
    and booked.bookings == board.bookings + jobs
    and has_a_van_for_each(board, jobs)
    and leaves_each_source_enough(board, jobs)
    and overfills_no_depot(board, jobs)
}

proof fn extends_draft(
  before: Board,
  booked: Board,
  board: Board,
  earlier: [Booking],
  order: Order,
  trip: Trip,
) {
  require is_draft(before, board, earlier)
  require before.has_van_for(order, before.bookings)
  require before.has_stock_for(order) and before.has_room_for(order)
  require booked.has_same_race(before)
  require booked.bookings == before.bookings + [Booking(order, trip)]
  claim is_draft(booked, board, earlier + [Booking(order, trip)])

  prove leaves_each_source_enough(board, earlier + [Booking(order, trip)])
  prove overfills_no_depot(board, earlier + [Booking(order, trip)])
}

// ## Extra cases

// It's the same van between the same two sites, with no fewer cases and at most that many more.
spec fn is_enlarged(order: Order, plain: Order, extra_cases: Int) -> Bool {
  order == Order { ..plain, cases: order.cases }
    and plain.cases <= order.cases <= plain.cases + extra_cases
}

spec fn are_enlarged(orders: [Order], plain: [Order], extra_cases: Int) -> Bool {
  is_none_dropped = every before in plain {
    any after in orders { is_enlarged(after, before, extra_cases) }
  }

  is_none_added = every after in orders {
    any before in plain { is_enlarged(after, before, extra_cases) }
  }

  is_none_dropped and is_none_added
}

// Extra cases add no move to a plan and drop none, and change nothing in an order but its size.
pub proof fn extra_cases_only_enlarge(board: Board, extra_cases: Cases) {
  claim if plan(board, 0) returns plain and plan(board, extra_cases) returns made {
    are_enlarged(made.relief(), plain.relief(), extra_cases)
  }

  if plan(board, 0) returns plain and plan(board, extra_cases) returns made {
    smaller = add_extra_cases(board, fill_up(choose_loads(board)), 0).map(each => each.order)
    larger =
      add_extra_cases(board, fill_up(choose_loads(board)), extra_cases).map(each => each.order)
    pair_up(made.relief(), larger, plain.relief(), smaller, extra_cases)
  }
}

proof fn pair_up(
  made: [Order],
  larger: [Order],
  plain: [Order],
  smaller: [Order],
  extra_cases: Int,
) {
  require is_permutation(made, larger) and is_permutation(plain, smaller)
  require larger.size == smaller.size
  require every at in 0..smaller.size { is_enlarged(larger[at], smaller[at], extra_cases) }
  claim are_enlarged(made, plain, extra_cases)
}
