// Finds the quickest way between two places, going around a closure or waiting for it to lift.
import json { Json }
import sql { Row }
import ./units { Place, RoadId }

pub type TravelSeconds = Int where 1 <= it <= 86_400

pub data Road is Json, Row {
  id: RoadId,
  from_place: Place,
  to_place: Place,
  seconds: TravelSeconds,
  is_one_way: Bool = false,
  crosses: List<RoadId> = [],
}

// The road is open again at `ends_at`.
pub data Closure is Row { road_id: RoadId, starts_at: Moment, ends_at: Moment }

fn Road.travel_time(self) -> Duration { @seconds * 1s }

// ## One road

// A road, with the closures that stop a van on it, in the order that they start.
type Link { road: Road, closures: List<Closure> }
  claim every later in 0..@closures.size {
    every earlier in 0..later { @closures[earlier].starts_at <= @closures[later].starts_at }
  }

spec fn Link.knows(self, closures: [Closure]) -> Bool {
  every closure in closures {
    if closure.road_id == @road.id or @road.crosses.has(closure.road_id) { @closures.has(closure) }
  }
}

fn Link.new(road: Road, closures: [Closure]) -> Link {
  claim result.road == road and result.knows(closures)

  blocking = closures.filter(each => each.road_id == road.id or road.crosses.has(each.road_id))
  Link { road, closures: blocking.sorted_by(closure => closure.starts_at) }
}

// The first time from `ready` on at which a van can drive the whole road without meeting a closure.
fn Link.earliest_entry(self, ready: Moment) -> Moment {
  claim result >= ready
  claim every closure in @closures {
    closure.ends_at <= result or result + @road.travel_time() <= closure.starts_at
  }

  var entry = ready
  for at, closure in @closures {
    // The closures so far are over by then, and none of the rest starts before this one.
    invariant entry >= ready and every passed in @closures[..at] { passed.ends_at <= entry }

    if entry + @road.travel_time() <= closure.starts_at { break }
    entry = max(entry, closure.ends_at)
  }

  entry
}

// ## The network

// One direction of a road. These are indexes of Network's links and places.
data Step { link: Size, from: Size, to: Size, is_reversed: Bool }

pub type Network {
  pub readonly roads: List<Road>,
  pub readonly closures: List<Closure>,
  pub readonly station_places: List<Place>,
  links: List<Link>,
  places: Map<Text, Size>,
  steps_from: List<List<Step>>,
}
  claim every link in @links { @roads.has(link.road) and link.knows(@closures) }

pub fn Network.new(roads: [Road], closures: [Closure], station_places: [Place]) -> Network {
  claim result.roads == roads and result.closures == closures
  claim result.station_places == station_places

  var places = Map<Text, Size>(), steps_from = List<List<Step>>()
  for link, road in roads {
    from = copy places.get_or_insert(road.from_place, places.size)
    to = copy places.get_or_insert(road.to_place, places.size)
    steps_from.grow_to(places.size, [])
    steps_from[from].push(Step { link, from, to, is_reversed: false })
    if not road.is_one_way {
      steps_from[to].push(Step { link, from: to, to: from, is_reversed: true })
    }
  }

  links = roads.map(road => Link(road, closures))
  Network { roads, closures, station_places, links, places, steps_from }
}

// The soonest that a van can be at a place, and its last step there, unless it began there.
data Visit { at: Moment, by: Step? }

fn is_sooner(a: (Moment, Size), b: (Moment, Size)) -> Bool { a.0 < b.0 }

// Dijkstra's algorithm. It's right with closures too: a van may wait, so it never pays to be later.
fn Network.search(self, origin: Str, leaves_at: Moment) -> List<Visit?> {
  var visits: List<Visit?> = List.filled(@places.size, none)
  start = @places.get(origin) else return visits
  visits[start] = Visit { at: leaves_at, by: none }

  var queue = Heap<(Moment, Size)>()
  queue.push((leaves_at, start), is_sooner)
  while queue.pop(is_sooner) is some((ready, place)) {
    if visits[place] is some(best) and best.at < ready { continue }

    for step in @steps_from[place] {
      link = @links[step.link]
      at = link.earliest_entry(ready) + link.road.travel_time()
      if visits[step.to] is some(known) and known.at <= at { continue }
      visits[step.to] = Visit { at, by: step }
      queue.push((at, step.to), is_sooner)
    }
  }

  visits
}

// The soonest that a van can be at each destination, or none where no road leads.
pub fn Network.arrivals(
  self,
  origin: Str,
  leaves_at: Moment,
  destinations: [Place],
) -> List<Moment?> {
  visits = @search(origin, leaves_at)
  destinations.map(place => {
    if place == origin { some(leaves_at) } else { visits[try @places.get(place)]?.at }
  })
}

// ## Routes

// If the van gets to `from_place` before `enters_at`, it waits there.
pub data Leg is Json {
  road_id: RoadId,
  from_place: Place,
  to_place: Place,
  enters_at: Moment,
  leaves_at: Moment,
}

pub data Route { legs: List<Leg>, arrives_at: Moment }

// The leg is given its road's whole travel time, and no part of that falls in a closure of the road
// or of one that it crosses.
pub spec fn Network.is_open_for(self, leg: Leg) -> Bool {
  any road in @roads {
    road.id == leg.road_id
      and leg.leaves_at == leg.enters_at + road.seconds * 1s
      and every closure in @closures {
        if closure.road_id == road.id or road.crosses.has(closure.road_id) {
          closure.ends_at <= leg.enters_at or leg.leaves_at <= closure.starts_at
        }
      }
  }
}

// The road joins the place to another, in either direction, and a closure of its own is in force.
spec fn Network.is_closed_from(self, place: Place, road: Road, moment: Moment) -> Bool {
  (road.from_place == place) != (road.to_place == place) and any closure in @closures {
    closure.road_id == road.id and closure.starts_at <= moment < closure.ends_at
  }
}

spec fn Road.far_end(self, place: Place) -> Place {
  if @from_place == place { @to_place } else { @from_place }
}

spec fn Network.is_closed_junction(self, place: Place, moment: Moment) -> Bool {
  any one in @roads {
    any other in @roads {
      @is_closed_from(place, one, moment)
        and @is_closed_from(place, other, moment)
        and one.far_end(place) != other.far_end(place)
    }
  }
}

// No leg meets a closure, and none leaves a closed junction, unless it's the first and sets out
// from a station's place.
pub spec fn Network.allows(self, legs: [Leg]) -> Bool {
  every at, leg in legs {
    @is_open_for(leg)
      and ((at == 0 and @station_places.has(leg.from_place))
        or not @is_closed_junction(leg.from_place, leg.enters_at))
  }
}

fn Network.drive(self, step: Step, ready: Moment) -> Leg {
  claim @is_open_for(result)

  link = @links[step.link]
  road = link.road
  enters_at = link.earliest_entry(ready)
  Leg {
    road_id: road.id,
    from_place: if step.is_reversed { road.to_place } else { road.from_place },
    to_place: if step.is_reversed { road.from_place } else { road.to_place },
    enters_at,
    leaves_at: enters_at + road.travel_time(),
  }
}

fn Network.quickest_steps(self, origin: Str, destination: Str, leaves_at: Moment) -> List<Step>? {
  var steps = List<Step>()
  if origin == destination { return steps }

  visits = @search(origin, leaves_at)
  var visit = try visits[try @places.get(destination)]
  while visit.by is some(step) {
    steps.push(step)
    visit = visits[step.from] else panic("a step starts from a place that was visited")
  }

  steps.reversed()
}

// Returns none if no road leads there.
pub fn Network.route(self, origin: Str, destination: Str, leaves_at: Moment) -> Route? {
  claim if result is some(found) { @allows(found.legs) }

  var legs = List<Leg>(), arrives_at = leaves_at
  for step in try @quickest_steps(origin, destination, leaves_at) {
    next = @drive(step, arrives_at)
    arrives_at = next.leaves_at
    legs.push(next)
  }

  Route { legs, arrives_at }
}

// The harm, from the runners' side: at no instant of a closure is a van on their road.
pub proof fn closed_road_is_empty(network: Network, leg: Leg, closure: Closure, instant: Moment) {
  require network.is_open_for(leg) and network.closures.has(closure)
  require closure.starts_at <= instant < closure.ends_at
  claim not (leg.road_id == closure.road_id and leg.enters_at <= instant < leg.leaves_at)
}
