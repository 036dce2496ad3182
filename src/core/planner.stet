// Chooses the moves to offer the chief. It only proposes: each one then has to pass the same check
// as an order does.
import json { Json }
import ./dispatch { Board, Gap, Trip }
import ./forecast { Outlook }
import ./move { Order }
import ./units { StationId }

// The deadline is when the station could run dry or, for a late move, when its last runner passes.
pub data Suggestion is Json { order: Order, deadline: Moment, trip: Trip }
  where trip.ready_at <= deadline

pub type Obstacle = no_leftovers | no_free_van | out_of_reach

pub data Unmet is Json { station_id: StationId, cases: Int, reason: Obstacle }

pub data Plan is Json { moves: List<Suggestion>, late_moves: List<Suggestion>, unmet: List<Unmet> }

// Gives each free van one trip at most.
pub fn plan(board: Board) -> Plan {
  claim every each in result.moves { each.trip.keeps_off_closed_roads(board.network) }
  claim every each in result.late_moves { each.trip.keeps_off_closed_roads(board.network) }

  // Late moves are booked last, so that no other is only in time because of one of them.
  var booked = copy board, moves = List<Suggestion>(), late = List<Order>()
  for choice in choose_moves(board) {
    order = choice.order
    deadline = booked.deadline(order.to_station_id)
    if choice.ready_at <= deadline {
      moves.push(Suggestion { order, deadline, trip: book(edit booked, order, may_be_late: false) })
    } else {
      late.push(order)
    }
  }

  var late_moves = List<Suggestion>()
  for order in late {
    deadline = booked.last_runner_at(booked.outlook(order.to_station_id))
    trip = book(edit booked, order, may_be_late: true)
    late_moves.push(Suggestion { order, deadline, trip })
  }

  Plan { moves, late_moves, unmet: booked.outlooks.filter_map(each => unmet_at(booked, each)) }
}

fn book(edit board: Board, order: Order, may_be_late: Bool) -> Trip {
  board.book(order, may_be_late) catch _ { panic("a chosen move is one that may be ordered") }
}

// Leftovers only go forward, and only from stations that the crowd has passed.
fn may_supply(source: Outlook, destination: Outlook) -> Bool {
  source.has_crowd_passed and source.station.meters < destination.station.meters
}

// A trip that a van could make. These are indexes of the board's vans and outlooks.
data Candidate { van: Size, from: Size, to: Size, ready_at: Moment }

// This takes one search of the roads for each van, and one for each pair of a van and a source.
fn find_candidates(board: Board) -> List<Candidate> {
  outlooks = board.outlooks
  places = outlooks.map(outlook => outlook.station.place)
  short = List.filled_by(outlooks.size, to => to).filter(to => outlooks[to].cases_short() > 0)

  var candidates = List<Candidate>()
  for van, vehicle in board.vans {
    if not board.is_free(vehicle) { continue }

    for from, pickup in board.network.arrivals(vehicle.place, board.now, places) {
      destinations = short.filter(to => may_supply(outlooks[from], outlooks[to]))
      if destinations.is_empty() or board.cases_available(outlooks[from]) == 0 { continue }

      leaves_at = (pickup else continue) + board.handling_time()
      arrivals = board.network.arrivals(places[from], leaves_at, places)
      for to in destinations {
        ready_at = (arrivals[to] else continue) + board.handling_time()
        candidates.push(Candidate { van, from, to, ready_at })
      }
    }
  }

  candidates
}

// A timely load keeps a station from running dry, and is big enough to be worth a van. Only when
// there's none of those does a van take a late or a small one.
type Standard = timely | any_use

// Chooses one at a time, since each changes what's left and which station is most urgent.
fn choose_moves(board: Board) -> List<Choice> {
  candidates = find_candidates(board)
  var draft = copy board, choices = List<Choice>()
  loop {
    best = best_choice(draft, candidates, :timely) else best_choice(draft, candidates, :any_use)
    choice = best else break
    _ = book(edit draft, choice.order, may_be_late: true)
    choices.push(choice)
  }

  top_up(edit choices, unwanted_cases(draft))
  choices
}

// What would otherwise be left at stations that have seen their last runner.
fn unwanted_cases(board: Board) -> Map<StationId, Int> {
  finished = board.outlooks.filter(outlook => outlook.runners_to_come == 0)
  Map.of(finished, outlook => (outlook.station.id, board.cases_available(outlook)))
}

// A shortage tends to grow while its van is on the way, so a van that's going anyway goes full.
fn top_up(edit choices: [Choice], take unwanted: Map<StationId, Int>) {
  for edit choice in choices {
    edit left = unwanted.get(choice.order.from_station_id) else continue
    extra = min(left, choice.capacity - choice.order.cases)
    choice.order.cases += extra
    left -= extra
  }
}

data Choice { order: Order, deadline: Moment, ready_at: Moment, capacity: Int }

// The most urgent station gets the largest load that it can use, by the quickest van, and of those
// the smallest.
fn best_choice(board: Board, candidates: [Candidate], standard: Standard) -> Choice? {
  is_free = board.vans.map(van => board.is_free(van))
  available = board.outlooks.map(outlook => board.cases_available(outlook))
  gaps: List<Gap?> = board.outlooks.map(outlook => match standard {
    :timely => board.gap_before_dry(outlook)
    :any_use => board.gap_before_last_runner(outlook)
  })

  var choices = List<Choice>()
  for Candidate { van, from, to, ready_at } in candidates {
    gap = gaps[to] else continue
    if not is_free[van] or available[from] == 0 or ready_at > gap.deadline { continue }

    capacity = Int(board.vans[van].capacity)
    wanted = min(gap.cases, capacity)
    if standard == :timely and available[from] * 2 < wanted { continue }

    order = Order {
      van_id: board.vans[van].id,
      from_station_id: board.outlooks[from].station.id,
      to_station_id: board.outlooks[to].station.id,
      cases: min(wanted, available[from]),
    }

    choices.push(Choice { order, deadline: gap.deadline, ready_at, capacity })
  }

  choices.min_by(it => (it.deadline, -Int(it.order.cases), it.ready_at, it.capacity))
}

fn unmet_at(board: Board, outlook: Outlook) -> Unmet? {
  gap = try board.gap_before_last_runner(outlook)
  Unmet { station_id: outlook.station.id, cases: gap.cases, reason: obstacle(board, outlook) }
}

fn obstacle(board: Board, destination: Outlook) -> Obstacle {
  sources = board.outlooks.filter(source => may_supply(source, destination))
  if sources.all(source => board.cases_available(source) == 0) { return :no_leftovers }
  if board.vans.any(van => board.is_free(van)) { :out_of_reach } else { :no_free_van }
}
