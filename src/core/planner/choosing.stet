// A plan's first step, which chooses loads for the stations that are short.
part of planner

// A load that has been chosen, with what it was ranked by.
data Choice { order: Order, deadline: Moment, ready_at: Moment, capacity: Int, is_from_depot: Bool }

// The loads that were chosen, and the board with them booked on it.
data Chosen { choices: List<Choice>, booked: Board }

// Chooses one at a time, since each changes what's left and which station is most urgent.
fn choose_loads(board: Board) -> Chosen {
  // No station is sent more than its shortage, less what the moves under way bring it in time.
  claim every id: StationId {
    if board.cases_wanted(id) returns wanted { cases_sent(result.choices, id) <= wanted }
  }

  claim result.booked.has_same_race(board)

  candidates = find_candidates(board, may_relieve)
  var booked = copy board, choices = List<Choice>()
  loop {
    best = best_choice(booked, candidates, :timely) else best_choice(booked, candidates, :any_use)
    choice = best else break
    _ = book(edit booked, choice.order, may_be_late: true)
    choices.push(choice)

    // A timely load takes the place of any that would come after the station runs dry. It's never
    // cut itself, so a van can only be freed once for each, and this ends.
    id = choice.order.to_station_id
    if cut_back(edit choices, id, board.cases_wanted(id)) { booked = with_choices(board, choices) }
  }

  Chosen { choices, booked }
}

// Leftovers only go forward, and only from stations that the crowd has passed. A depot may supply
// any station.
fn may_supply(source: Site, destination: Outlook) -> Bool {
  match source {
    :station(from) => from.has_crowd_passed and from.station.meters < destination.station.meters
    :depot(_) => true
  }
}

fn may_relieve(source: Site, destination: Site) -> Bool {
  destination is :station(outlook) and outlook.cases_short() > 0 and may_supply(source, outlook)
}

// A timely load keeps a station from running dry, and is big enough to be worth a van. Only when
// there's none of those does a van take a late or a small one.
type Standard = timely | any_use

// The most urgent station gets the largest load that it can use, by the quickest van, and of those
// the smallest. If that leaves a choice, a station's leftovers go before a depot's cases.
fn best_choice(board: Board, candidates: [Candidate], standard: Standard) -> Choice? {
  pool = Pool(board)
  gaps: List<Gap?> = board.outlooks.map(outlook => match standard {
    :timely => board.gap_before_dry(outlook)
    :any_use => board.gap_before_last_runner(outlook)
  })

  var choices = List<Choice>()
  for trip in candidates {
    gap = gaps[trip.to] else continue
    cases = min(gap.cases, pool.largest_load(trip))
    if cases == 0 or trip.ready_at > gap.deadline { continue }

    capacity = pool.capacity(trip)
    if standard == :timely and cases * 2 < min(gap.cases, capacity) { continue }

    choices.push(Choice {
      order: pool.order(trip, cases),
      deadline: gap.deadline,
      ready_at: trip.ready_at,
      capacity,
      is_from_depot: pool.sites[trip.from] is :depot(_),
    })
  }

  choices.min_by(
    it => (it.deadline, -Int(it.order.cases), it.ready_at, it.capacity, it.is_from_depot)
  )
}

// ## Cutting back

// Takes what the station doesn't want off the loads that are ready last, and of those the last
// chosen. Returns whether there was any.
fn cut_back(edit choices: List<Choice>, id: StationId, wanted: Int) -> Bool {
  proved require wanted >= 0
  claim cases_sent(choices, id) == min(cases_sent(old choices, id), wanted)
  claim every other: StationId {
    other == id or cases_sent(choices, other) == cases_sent(old choices, other)
  }

  sent = choices.filter(each => each.order.to_station_id == id).sum(each => Int(each.order.cases))
  var excess = sent - wanted
  while excess > 0 {
    invariant cases_sent(choices, id) == wanted + excess
    invariant excess >= min(sent - wanted, 0) and (sent > wanted or excess == sent - wanted)

    own = List.filled_by(choices.size, at => at).filter(at => choices[at].order.to_station_id == id)
    last = own.max_by(at => (choices[at].ready_at, at)) else panic("some load makes up the excess")
    cut = min(excess, choices[last].order.cases)
    if cut < choices[last].order.cases {
      choices[last].order.cases -= cut
    } else {
      _ = choices.remove(last)
    }

    excess -= cut
  }

  sent > wanted
}

fn with_choices(board: Board, choices: [Choice]) -> Board {
  claim result.has_same_race(board)

  var booked = copy board
  for choice in choices { _ = book(edit booked, choice.order, may_be_late: true) }
  booked
}
