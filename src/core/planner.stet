// Chooses the moves to offer the chief. It only proposes: each one then has to pass the same check
// as an order does. `plan` lists the steps, which are in the parts.
part planner/candidates
part planner/choosing
part planner/enlarging
part planner/lateness
part planner/sweeping
part planner/proofs

import json { Json }
import ./dispatch { Board, Booking, Gap, Trip, Van, cases_bound_for, cases_promised }
import ./forecast { Outlook }
import ./move { Order }
import ./site { Site }
import ./units { Cases, Load, ShownMoment, StationId, shown_deadline }

// The deadline is when the station could run dry. For a late move, or if the station will last,
// it's when its last runner passes.
pub data Suggestion is Json { order: Order, deadline: ShownMoment, trip: Trip }
  where trip.ready_at <= deadline

pub type Obstacle = no_leftovers | no_free_van | out_of_reach

pub data Unmet is Json { station_id: StationId, cases: Int, reason: Obstacle }

// It takes a finished station's leftovers to a depot, so it has no deadline.
pub data Sweep is Json { order: Order, trip: Trip }

pub data Plan is Json {
  moves: List<Suggestion>,
  late_moves: List<Suggestion>,
  unmet: List<Unmet>,
  sweeps: List<Sweep> = [],
}

// Gives each free van one trip at most. Each move to a station carries up to `extra_cases` more
// than it otherwise would.
pub fn plan(board: Board, extra_cases: Cases = 0) -> Plan {
  claim every each in result.moves { each.trip.keeps_off_closed_roads(board.network) }
  claim every each in result.late_moves { each.trip.keeps_off_closed_roads(board.network) }
  claim every each in result.sweeps { each.trip.keeps_off_closed_roads(board.network) }
  claim has_a_van_for_each(board, result.jobs())
  claim leaves_each_source_enough(board, result.jobs())
  claim overfills_no_depot(board, result.jobs())
  claim are_in_time(board, result.moves)

  // Its moves are just those that were chosen and enlarged, whatever it then sweeps.
  claim choose_loads(board) returns _
    and fill_up(choose_loads(board)) returns _
    and add_extra_cases(board, fill_up(choose_loads(board)), extra_cases) returns _
  spec choices = add_extra_cases(board, fill_up(choose_loads(board)), extra_cases)
  claim Plan { ..result, sweeps: [] } == sort_out_late_moves(board, choices).plan
  claim is_permutation(result.relief(), choices.map(each => each.order))

  chosen = choose_loads(board)
  filled = fill_up(chosen)
  enlarged = add_extra_cases(board, filled, extra_cases)
  add_sweeps(board, sort_out_late_moves(board, enlarged))
}

fn book(edit board: Board, order: Order, may_be_late: Bool) -> Trip {
  claim (old board).has_stock_for(order) and (old board).has_room_for(order)
  claim result.keeps_off_closed_roads(board.network)

  board.book(order, may_be_late) catch _ { panic("a chosen move is one that may be ordered") }
}
