// Chooses the moves to offer the chief. It only proposes: each one then has to pass the same check
// as an order does.
import json { Json }
import ./dispatch { Board, Booking, Gap, Trip, Van, cases_bound_for, cases_promised }
import ./forecast { Outlook }
import ./move { Order }
import ./site { Site }
import ./units { Cases, Load, ShownMoment, StationId, shown_deadline }

// The deadline is when the station could run dry. For a late move, or if the station will last,
// it's when its last runner passes.
pub data Suggestion is Json { order: Order, deadline: ShownMoment, trip: Trip }
  where trip.ready_at <= deadline

pub type Obstacle = no_leftovers | no_free_van | out_of_reach

pub data Unmet is Json { station_id: StationId, cases: Int, reason: Obstacle }

// It takes a finished station's leftovers to a depot, so it has no deadline.
pub data Sweep is Json { order: Order, trip: Trip }

pub data Plan is Json {
  moves: List<Suggestion>,
  late_moves: List<Suggestion>,
  unmet: List<Unmet>,
  sweeps: List<Sweep> = [],
}

spec fn jobs_for(suggestions: [Suggestion]) -> [Booking] {
  suggestions.map(each => Booking(each.order, each.trip))
}

// All that it offers, in the sequence that the chief orders it.
spec fn Plan.jobs(self) -> [Booking] {
  jobs_for(@moves + @late_moves) + @sweeps.map(each => Booking(each.order, each.trip))
}

// The orders of its moves and late moves.
spec fn Plan.relief(self) -> [Order] { orders_in(@moves) + orders_in(@late_moves) }

spec fn orders_in(suggestions: [Suggestion]) -> [Order] { suggestions.map(each => each.order) }

// No van has two of the jobs, or one of them and a move under way, or more than it can carry.
pub spec fn has_a_van_for_each(board: Board, jobs: [Booking]) -> Bool {
  every at, each in jobs {
    board.has_van_for(each.order, board.bookings)
      and every earlier in 0..at { jobs[earlier].order.van_id != each.order.van_id }
  }
}

// Each source keeps what it needs, even if all of these jobs and all of those that are already
// ordered are loaded in full.
pub spec fn leaves_each_source_enough(board: Board, jobs: [Booking]) -> Bool {
  every each in jobs {
    id = each.order.from_station_id
    board.site(id).can_do_without(cases_promised(board.bookings + jobs, id))
  }
}

// No depot that gets one of these jobs is overfilled, even if they and all of the moves under way
// arrive in full, and nothing leaves it.
pub spec fn overfills_no_depot(board: Board, jobs: [Booking]) -> Bool {
  every each in jobs {
    id = each.order.to_station_id
    if board.depot(id) is some(depot) {
      depot.on_hand + cases_bound_for(board.bookings + jobs, id) <= depot.fill_to
    }
  }
}

// Each is in time with no help but from the moves under way, and those that are listed before it.
pub spec fn are_in_time(board: Board, suggestions: [Suggestion]) -> Bool {
  every at, each in suggestions {
    loads = board.bookings + jobs_for(suggestions[..at])
    board.is_in_time(each.order.to_station_id, each.trip.ready_at, loads)
  }
}

// Gives each free van one trip at most. Each move to a station carries up to `extra_cases` more
// than it otherwise would.
pub fn plan(board: Board, extra_cases: Cases = 0) -> Plan {
  claim every each in result.moves { each.trip.keeps_off_closed_roads(board.network) }
  claim every each in result.late_moves { each.trip.keeps_off_closed_roads(board.network) }
  claim every each in result.sweeps { each.trip.keeps_off_closed_roads(board.network) }
  claim has_a_van_for_each(board, result.jobs())
  claim leaves_each_source_enough(board, result.jobs())
  claim overfills_no_depot(board, result.jobs())
  claim are_in_time(board, result.moves)

  // Its moves are just those that were chosen and enlarged, whatever it then sweeps.
  claim choose_loads(board) returns _
    and fill_up(choose_loads(board)) returns _
    and add_extra_cases(board, fill_up(choose_loads(board)), extra_cases) returns _
  spec choices = add_extra_cases(board, fill_up(choose_loads(board)), extra_cases)
  claim Plan { ..result, sweeps: [] } == sort_out_late_moves(board, choices).plan
  claim is_permutation(result.relief(), choices.map(each => each.order))

  chosen = choose_loads(board)
  filled = fill_up(chosen)
  enlarged = add_extra_cases(board, filled, extra_cases)
  add_sweeps(board, sort_out_late_moves(board, enlarged))
}

// A plan that has no sweeps yet, and the board with its moves booked on it.
data Draft { plan: Plan, booked: Board }

// Says which of the choices are in time and which are late, and what they leave unmet.
fn sort_out_late_moves(board: Board, choices: [Choice]) -> Draft {
  claim every each in result.plan.moves { each.trip.keeps_off_closed_roads(board.network) }
  claim every each in result.plan.late_moves { each.trip.keeps_off_closed_roads(board.network) }
  claim result.plan.sweeps.is_empty() and is_draft(result.booked, board, result.plan.jobs())
  claim are_in_time(board, result.plan.moves)
  claim is_permutation(result.plan.relief(), choices.map(each => each.order))

  // Late moves are booked last, so that no other is only in time because of one of them.
  var booked = copy board, moves = List<Suggestion>(), late = List<Order>()
  for at, choice in choices {
    invariant is_draft(booked, board, jobs_for(moves)) and are_in_time(board, moves)
    invariant is_permutation(orders_in(moves) + late, choices[..at].map(each => each.order))

    order = choice.order
    if booked.deadline(order.to_station_id) is some(deadline) and choice.ready_at <= deadline {
      spec before = booked
      trip = book(edit booked, order, may_be_late: false)
      next = Suggestion { order, deadline: shown_deadline(deadline), trip }
      proof extends_draft(before, booked, board, jobs_for(moves), order, next.trip)
      moves.push(next)
    } else {
      late.push(order)
    }
  }

  var late_moves = List<Suggestion>()
  for at, order in late {
    invariant is_draft(booked, board, jobs_for(moves + late_moves))
    invariant every each in late_moves { each.trip.keeps_off_closed_roads(board.network) }
    invariant orders_in(late_moves) == late[..at]

    deadline = shown_deadline(booked.last_runner_at(booked.outlook(order.to_station_id)))
    spec before = booked
    next = Suggestion { order, deadline, trip: book(edit booked, order, may_be_late: true) }
    proof extends_draft(before, booked, board, jobs_for(moves + late_moves), order, next.trip)
    late_moves.push(next)
  }

  unmet = booked.outlooks.filter_map(each => unmet_at(booked, each))
  Draft { plan: Plan { moves, late_moves, unmet }, booked }
}

// `booked` is the board with these jobs booked on it, and they keep the rules.
spec fn is_draft(booked: Board, board: Board, jobs: [Booking]) -> Bool {
  booked.has_same_race(board)
    and booked.bookings == board.bookings + jobs
    and has_a_van_for_each(board, jobs)
    and leaves_each_source_enough(board, jobs)
    and overfills_no_depot(board, jobs)
}

proof fn extends_draft(
  before: Board,
  booked: Board,
  board: Board,
  earlier: [Booking],
  order: Order,
  trip: Trip,
) {
  require is_draft(before, board, earlier)
  require before.has_van_for(order, before.bookings)
  require before.has_stock_for(order) and before.has_room_for(order)
  require booked.has_same_race(before)
  require booked.bookings == before.bookings + [Booking(order, trip)]
  claim is_draft(booked, board, earlier + [Booking(order, trip)])

  prove leaves_each_source_enough(board, earlier + [Booking(order, trip)])
  prove overfills_no_depot(board, earlier + [Booking(order, trip)])
}

fn book(edit board: Board, order: Order, may_be_late: Bool) -> Trip {
  claim (old board).has_stock_for(order) and (old board).has_room_for(order)
  claim result.keeps_off_closed_roads(board.network)

  board.book(order, may_be_late) catch _ { panic("a chosen move is one that may be ordered") }
}

// Leftovers only go forward, and only from stations that the crowd has passed. A depot may supply
// any station.
fn may_supply(source: Site, destination: Outlook) -> Bool {
  match source {
    :station(from) => from.has_crowd_passed and from.station.meters < destination.station.meters
    :depot(_) => true
  }
}

fn may_relieve(source: Site, destination: Site) -> Bool {
  destination is :station(outlook) and outlook.cases_short() > 0 and may_supply(source, outlook)
}

// A trip that a van could make. These are indexes of the board's vans and sites.
data Candidate { van: Size, from: Size, to: Size, ready_at: ShownMoment }

// This takes one search of the roads for each van, and one for each pair of a van and a source.
fn find_candidates(board: Board, may_send: fn(Site, Site) -> Bool) -> List<Candidate> {
  sites = board.sites()
  places = sites.map(site => copy site.place())
  everywhere = List.filled_by(sites.size, to => to)
  destinations = sites.map(source => {
    has_cases = board.cases_available(source) > 0
    everywhere.filter(to => has_cases and may_send(source, sites[to]))
  })

  var candidates = List<Candidate>()
  if destinations.all(each => each.is_empty()) { return candidates }

  for van, vehicle in board.vans {
    if not board.is_free(vehicle) { continue }

    for from, pickup in board.network.arrivals(vehicle.place, board.now, places) {
      if destinations[from].is_empty() { continue }

      leaves_at = (pickup else continue) + board.handling_time()
      arrivals = board.network.arrivals(places[from], leaves_at, places)
      for to in destinations[from] {
        ready_at = board.unloaded_at(arrivals[to] else continue) else continue
        candidates.push(Candidate { van, from, to, ready_at })
      }
    }
  }

  candidates
}

// The vans and cases that a board still has to give out, by the indexes that a candidate has.
data Pool { vans: [Van], sites: List<Site>, is_free: List<Bool>, available: List<Int> }

fn Pool.new(board: Board) -> Pool {
  sites = board.sites()
  available = sites.map(site => board.cases_available(site))
  Pool { vans: board.vans, sites, is_free: board.vans.map(van => board.is_free(van)), available }
}

fn Pool.capacity(self, trip: Candidate) -> Int { @vans[trip.van].capacity }

// The most that the van could take from the source, which is 0 if it's busy.
fn Pool.largest_load(self, trip: Candidate) -> Int {
  if @is_free[trip.van] { min(@capacity(trip), @available[trip.from]) } else { 0 }
}

fn Pool.order(self, trip: Candidate, cases: Load) -> Order {
  Order {
    van_id: @vans[trip.van].id,
    from_station_id: @sites[trip.from].id(),
    to_station_id: @sites[trip.to].id(),
    cases,
  }
}

// A timely load keeps a station from running dry, and is big enough to be worth a van. Only when
// there's none of those does a van take a late or a small one.
type Standard = timely | any_use

// The loads that were chosen, and the board with them booked on it.
data Chosen { choices: List<Choice>, booked: Board }

// Chooses one at a time, since each changes what's left and which station is most urgent.
fn choose_loads(board: Board) -> Chosen {
  // No station is sent more than its shortage, less what the moves under way bring it in time.
  claim every id: StationId {
    if board.cases_wanted(id) returns wanted { cases_sent(result.choices, id) <= wanted }
  }

  claim result.booked.has_same_race(board)

  candidates = find_candidates(board, may_relieve)
  var booked = copy board, choices = List<Choice>()
  loop {
    best = best_choice(booked, candidates, :timely) else best_choice(booked, candidates, :any_use)
    choice = best else break
    _ = book(edit booked, choice.order, may_be_late: true)
    choices.push(choice)

    // A timely load takes the place of any that would come after the station runs dry. It's never
    // cut itself, so a van can only be freed once for each, and this ends.
    id = choice.order.to_station_id
    if cut_back(edit choices, id, board.cases_wanted(id)) { booked = with_choices(board, choices) }
  }

  Chosen { choices, booked }
}

spec fn cases_sent(choices: [Choice], id: StationId) -> Int {
  choices.sum(each => if each.order.to_station_id == id { each.order.cases } else { 0 })
}

// Takes what the station doesn't want off the loads that are ready last, and of those the last
// chosen. Returns whether there was any.
fn cut_back(edit choices: List<Choice>, id: StationId, wanted: Int) -> Bool {
  proved require wanted >= 0
  claim cases_sent(choices, id) == min(cases_sent(old choices, id), wanted)
  claim every other: StationId {
    other == id or cases_sent(choices, other) == cases_sent(old choices, other)
  }

  sent = choices.filter(each => each.order.to_station_id == id).sum(each => Int(each.order.cases))
  var excess = sent - wanted
  while excess > 0 {
    invariant cases_sent(choices, id) == wanted + excess
    invariant excess >= min(sent - wanted, 0) and (sent > wanted or excess == sent - wanted)

    own = List.filled_by(choices.size, at => at).filter(at => choices[at].order.to_station_id == id)
    last = own.max_by(at => (choices[at].ready_at, at)) else panic("some load makes up the excess")
    cut = min(excess, choices[last].order.cases)
    if cut < choices[last].order.cases {
      choices[last].order.cases -= cut
    } else {
      _ = choices.remove(last)
    }

    excess -= cut
  }

  sent > wanted
}

fn with_choices(board: Board, choices: [Choice]) -> Board {
  claim result.has_same_race(board)

  var booked = copy board
  for choice in choices { _ = book(edit booked, choice.order, may_be_late: true) }
  booked
}

data Choice { order: Order, deadline: Moment, ready_at: Moment, capacity: Int, is_from_depot: Bool }

// The most urgent station gets the largest load that it can use, by the quickest van, and of those
// the smallest. If that leaves a choice, a station's leftovers go before a depot's cases.
fn best_choice(board: Board, candidates: [Candidate], standard: Standard) -> Choice? {
  pool = Pool(board)
  gaps: List<Gap?> = board.outlooks.map(outlook => match standard {
    :timely => board.gap_before_dry(outlook)
    :any_use => board.gap_before_last_runner(outlook)
  })

  var choices = List<Choice>()
  for trip in candidates {
    gap = gaps[trip.to] else continue
    cases = min(gap.cases, pool.largest_load(trip))
    if cases == 0 or trip.ready_at > gap.deadline { continue }

    capacity = pool.capacity(trip)
    if standard == :timely and cases * 2 < min(gap.cases, capacity) { continue }

    choices.push(Choice {
      order: pool.order(trip, cases),
      deadline: gap.deadline,
      ready_at: trip.ready_at,
      capacity,
      is_from_depot: pool.sites[trip.from] is :depot(_),
    })
  }

  choices.min_by(
    it => (it.deadline, -Int(it.order.cases), it.ready_at, it.capacity, it.is_from_depot)
  )
}

fn unmet_at(board: Board, outlook: Outlook) -> Unmet? {
  gap = try board.gap_before_last_runner(outlook)
  Unmet { station_id: outlook.station.id, cases: gap.cases, reason: obstacle(board, outlook) }
}

fn obstacle(board: Board, destination: Outlook) -> Obstacle {
  sources = board.sites().filter(source => may_supply(source, destination))
  if sources.all(source => board.cases_available(source) == 0) { return :no_leftovers }
  if board.vans.any(van => board.is_free(van)) { :out_of_reach } else { :no_free_van }
}

// ## Filling up, and extra cases

// A shortage tends to grow while its van is on the way, so a van that's going anyway goes full.
fn fill_up(chosen: Chosen) -> List<Choice> {
  // They're the loads that were chosen, and only one from a finished station may be any larger.
  claim result.size == chosen.choices.size
  claim every at, load in chosen.choices {
    id = load.order.from_station_id
    is_finished =
      chosen.booked.outlooks.any(each => each.station.id == id and each.runners_to_come == 0)
    result[at].order == Order { ..load.order, cases: result[at].order.cases }
      and (is_finished or result[at].order.cases == load.order.cases)
  }

  var choices = copy chosen.choices, unwanted = unwanted_cases(chosen.booked)
  for edit choice in choices {
    edit left = unwanted.get(choice.order.from_station_id) else continue
    more = min(left, choice.capacity - choice.order.cases)
    choice.order.cases += more
    left -= more
  }

  choices
}

// What would otherwise be left at stations that have seen their last runner.
fn unwanted_cases(board: Board) -> Map<StationId, Int> {
  finished = board.outlooks.filter(outlook => outlook.runners_to_come == 0)
  Map.of(finished, outlook => (outlook.station.id, board.cases_available(:station(outlook))))
}

// The extra only comes from what a source can spare after all of the choices, so it takes nothing
// from the source's runners or from another move.
fn add_extra_cases(board: Board, take choices: List<Choice>, extra_cases: Cases) -> List<Choice> {
  claim result.size == (old choices).size
  claim every at, chosen in old choices { is_enlarged(result[at].order, chosen.order, extra_cases) }
  claim if extra_cases == 0 { result == old choices }

  for at in 0..choices.size {
    Choice { order, capacity, .. } = choices[at]
    sharing = choices.filter(each => each.order.from_station_id == order.from_station_id)
    available = board.cases_available(board.site(order.from_station_id))
    left = available - sharing.sum(each => Int(each.order.cases))
    choices[at].order.cases += Cases(min(extra_cases, min(left, capacity - order.cases)))
  }

  choices
}

// It's the same van between the same two sites, with no fewer cases and at most that many more.
spec fn is_enlarged(order: Order, plain: Order, extra_cases: Int) -> Bool {
  order == Order { ..plain, cases: order.cases }
    and plain.cases <= order.cases <= plain.cases + extra_cases
}

spec fn are_enlarged(orders: [Order], plain: [Order], extra_cases: Int) -> Bool {
  is_none_dropped = every before in plain {
    any after in orders { is_enlarged(after, before, extra_cases) }
  }

  is_none_added = every after in orders {
    any before in plain { is_enlarged(after, before, extra_cases) }
  }

  is_none_dropped and is_none_added
}

// Extra cases add no move to a plan and drop none, and change nothing in an order but its size.
pub proof fn extra_cases_only_enlarge(board: Board, extra_cases: Cases) {
  claim if plan(board, 0) returns plain and plan(board, extra_cases) returns made {
    are_enlarged(made.relief(), plain.relief(), extra_cases)
  }

  if plan(board, 0) returns plain and plan(board, extra_cases) returns made {
    smaller = add_extra_cases(board, fill_up(choose_loads(board)), 0).map(each => each.order)
    larger =
      add_extra_cases(board, fill_up(choose_loads(board)), extra_cases).map(each => each.order)
    pair_up(made.relief(), larger, plain.relief(), smaller, extra_cases)
  }
}

proof fn pair_up(
  made: [Order],
  larger: [Order],
  plain: [Order],
  smaller: [Order],
  extra_cases: Int,
) {
  require is_permutation(made, larger) and is_permutation(plain, smaller)
  require larger.size == smaller.size
  require every at in 0..smaller.size { is_enlarged(larger[at], smaller[at], extra_cases) }
  claim are_enlarged(made, plain, extra_cases)
}

// ## Sweeps

// Gives the vans that the draft leaves free a sweep each, while there's one worth making.
fn add_sweeps(board: Board, take draft: Draft) -> Plan {
  proved require draft.plan.sweeps.is_empty() and is_draft(draft.booked, board, draft.plan.jobs())
  claim Plan { ..result, sweeps: [] } == (old draft).plan
  claim every each in result.sweeps { each.trip.keeps_off_closed_roads(board.network) }
  claim has_a_van_for_each(board, result.jobs())
  claim leaves_each_source_enough(board, result.jobs())
  claim overfills_no_depot(board, result.jobs())

  var made = take draft.plan, booked = take draft.booked
  candidates =
    find_candidates(booked, (source, destination) => may_sweep(booked, source, destination))
  while best_sweep(booked, candidates) is some(order) {
    invariant is_draft(booked, board, made.jobs())

    spec before = booked
    trip = book(edit booked, order, may_be_late: false)
    proof extends_draft(before, booked, board, made.jobs(), order, trip)
    made.sweeps.push(Sweep { order, trip })
  }

  made
}

fn may_sweep(board: Board, source: Site, destination: Site) -> Bool {
  (source is :station(outlook) and outlook.has_crowd_passed and outlook.runners_to_come == 0)
    and (destination is :depot(depot) and board.room(depot) > 0)
}

// The largest, and of those the soonest ready. One that would leave its van over half empty isn't
// worth keeping it busy for.
fn best_sweep(board: Board, candidates: [Candidate]) -> Order? {
  pool = Pool(board)
  rooms = pool.sites.map(site => if site is :depot(depot) { board.room(depot) } else { 0 })

  var sweeps = List<(Order, Moment)>()
  for trip in candidates {
    cases = min(rooms[trip.to], pool.largest_load(trip))
    if cases * 2 >= pool.capacity(trip) { sweeps.push((pool.order(trip, cases), trip.ready_at)) }
  }

  best = try sweeps.min_by(((order, ready_at)) => {
    (
      -Int(order.cases),
      ready_at,
      Int(order.van_id),
      Int(order.from_station_id),
      Int(order.to_station_id),
    )
  })

  best.0
}
