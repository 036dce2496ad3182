// A plan's last step, which takes finished stations' leftovers to depots.
part of planner

// Gives the vans that the draft leaves free a sweep each, while there's one worth making.
fn add_sweeps(board: Board, take draft: Draft) -> Plan {
  proved require draft.plan.sweeps.is_empty() and is_draft(draft.booked, board, draft.plan.jobs())
  claim Plan { ..result, sweeps: [] } == (old draft).plan
  claim every each in result.sweeps { each.trip.keeps_off_closed_roads(board.network) }
  claim has_a_van_for_each(board, result.jobs())
  claim leaves_each_source_enough(board, result.jobs())
  claim overfills_no_depot(board, result.jobs())

  var made = take draft.plan, booked = take draft.booked
  candidates =
    find_candidates(booked, (source, destination) => may_sweep(booked, source, destination))
  while best_sweep(booked, candidates) is some(order) {
    invariant is_draft(booked, board, made.jobs())

    spec before = booked
    trip = book(edit booked, order, may_be_late: false)
    proof extends_draft(before, booked, board, made.jobs(), order, trip)
    made.sweeps.push(Sweep { order, trip })
  }

  made
}

fn may_sweep(board: Board, source: Site, destination: Site) -> Bool {
  (source is :station(outlook) and outlook.has_crowd_passed and outlook.runners_to_come == 0)
    and (destination is :depot(depot) and board.room(depot) > 0)
}

// The largest, and of those the soonest ready. One that would leave its van over half empty isn't
// worth keeping it busy for.
fn best_sweep(board: Board, candidates: [Candidate]) -> Order? {
  pool = Pool(board)
  rooms = pool.sites.map(site => if site is :depot(depot) { board.room(depot) } else { 0 })

  var sweeps = List<(Order, Moment)>()
  for trip in candidates {
    cases = min(rooms[trip.to], pool.largest_load(trip))
    if cases * 2 >= pool.capacity(trip) { sweeps.push((pool.order(trip, cases), trip.ready_at)) }
  }

  best = try sweeps.min_by(((order, ready_at)) => {
    (
      -Int(order.cases),
      ready_at,
      Int(order.van_id),
      Int(order.from_station_id),
      Int(order.to_station_id),
    )
  })

  best.0
}
