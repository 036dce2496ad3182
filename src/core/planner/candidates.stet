// The trips that free vans could make, from which both loads and sweeps are chosen.
part of planner

// A trip that a van could make. These are indexes of the board's vans and sites.
data Candidate { van: Size, from: Size, to: Size, ready_at: ShownMoment }

// This takes one search of the roads for each van, and one for each pair of a van and a source.
fn find_candidates(board: Board, may_send: fn(Site, Site) -> Bool) -> List<Candidate> {
  sites = board.sites()
  places = sites.map(site => copy site.place())
  everywhere = List.filled_by(sites.size, to => to)
  destinations = sites.map(source => {
    has_cases = board.cases_available(source) > 0
    everywhere.filter(to => has_cases and may_send(source, sites[to]))
  })

  var candidates = List<Candidate>()
  if destinations.all(each => each.is_empty()) { return candidates }

  for van, vehicle in board.vans {
    if not board.is_free(vehicle) { continue }

    for from, pickup in board.network.arrivals(vehicle.place, board.now, places) {
      if destinations[from].is_empty() { continue }

      leaves_at = (pickup else continue) + board.handling_time()
      arrivals = board.network.arrivals(places[from], leaves_at, places)
      for to in destinations[from] {
        ready_at = board.unloaded_at(arrivals[to] else continue) else continue
        candidates.push(Candidate { van, from, to, ready_at })
      }
    }
  }

  candidates
}

// The vans and cases that a board still has to give out, by the indexes that a candidate has.
data Pool { vans: [Van], sites: List<Site>, is_free: List<Bool>, available: List<Int> }

fn Pool.new(board: Board) -> Pool {
  sites = board.sites()
  available = sites.map(site => board.cases_available(site))
  Pool { vans: board.vans, sites, is_free: board.vans.map(van => board.is_free(van)), available }
}

fn Pool.capacity(self, trip: Candidate) -> Int { @vans[trip.van].capacity }

// The most that the van could take from the source, which is 0 if it's busy.
fn Pool.largest_load(self, trip: Candidate) -> Int {
  if @is_free[trip.van] { min(@capacity(trip), @available[trip.from]) } else { 0 }
}

fn Pool.order(self, trip: Candidate, cases: Load) -> Order {
  Order {
    van_id: @vans[trip.van].id,
    from_station_id: @sites[trip.from].id(),
    to_station_id: @sites[trip.to].id(),
    cases,
  }
}
