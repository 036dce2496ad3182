// Finds the quickest way between two places, going around a closure or waiting for it to lift.
import json { Json }
import sql { Row }
import ./junction { ClosedArm, Junction, always_open }
import ./units { Place, RoadId }

pub type TravelSeconds = Int where 1 <= it <= 86_400

pub data Road is Json, Row {
  id: RoadId,
  from_place: Place,
  to_place: Place,
  seconds: TravelSeconds,
  is_one_way: Bool = false,
  crosses: List<RoadId> = [],
}

// The road is open again at `ends_at`.
pub data Closure is Row { road_id: RoadId, starts_at: Moment, ends_at: Moment }

fn Road.travel_time(self) -> Duration { @seconds * 1s }

// ## One road

// A road, with the closures that stop a van on it, in the order that they start.
type Link { road: Road, closures: List<Closure> }
  claim every later in 0..@closures.size {
    every earlier in 0..later { @closures[earlier].starts_at <= @closures[later].starts_at }
  }

spec fn Link.knows(self, closures: [Closure]) -> Bool {
  every closure in closures {
    if closure.road_id == @road.id or @road.crosses.has(closure.road_id) { @closures.has(closure) }
  }
}

fn Link.new(road: Road, closures: [Closure]) -> Link {
  claim result.road == road and result.knows(closures)

  blocking = closures.filter(each => each.road_id == road.id or road.crosses.has(each.road_id))
  Link { road, closures: blocking.sorted_by(closure => closure.starts_at) }
}

// The first time from `ready` on at which a van can leave the junction, and drive the whole road
// without meeting a closure.
fn Link.earliest_entry(self, from: Junction, ready: Moment) -> Moment {
  claim result >= ready and not from.is_closed(result)
  claim every closure in @closures {
    closure.ends_at <= result or result + @road.travel_time() <= closure.starts_at
  }

  var entry = from.opens_at(ready)
  for at, closure in @closures {
    // The closures so far are over by then, and none of the rest starts before this one.
    invariant entry >= ready and every passed in @closures[..at] { passed.ends_at <= entry }

    if entry + @road.travel_time() <= closure.starts_at { break }
    entry = from.opens_at(max(entry, closure.ends_at))
  }

  entry
}

// ## Junctions

// The road joins the place to another, in either direction, and a closure of its own is in force.
spec fn Road.is_closed_from(self, place: Place, closures: [Closure], moment: Moment) -> Bool {
  (@from_place == place) != (@to_place == place) and any closure in closures {
    closure.road_id == @id and closure.starts_at <= moment < closure.ends_at
  }
}

spec fn Road.far_end(self, place: Place) -> Place {
  if @from_place == place { @to_place } else { @from_place }
}

spec fn is_closed_junction(
  roads: [Road],
  closures: [Closure],
  place: Place,
  moment: Moment,
) -> Bool {
  any one in roads {
    any other in roads {
      one.is_closed_from(place, closures, moment)
        and other.is_closed_from(place, closures, moment)
        and one.far_end(place) != other.far_end(place)
    }
  }
}

// If it's the road's own closure, it's there as seen from each end. A loop leads to no other place.
spec fn Road.has_arms_in(self, arms: [ClosedArm], closure: Closure) -> Bool {
  closure.road_id != @id
    or @from_place == @to_place
    or (arms.has(closed_arm(@from_place, @to_place, closure))
      and arms.has(closed_arm(@to_place, @from_place, closure)))
}

fn closed_arms(links: [Link]) -> List<ClosedArm> {
  claim every link in links {
    every closure in link.closures { link.road.has_arms_in(result, closure) }
  }

  var arms = List<ClosedArm>()
  for Link { road, closures } in links {
    for closure in closures {
      if closure.road_id != road.id or road.from_place == road.to_place { continue }
      arms.push(closed_arm(road.from_place, road.to_place, closure))
      arms.push(closed_arm(road.to_place, road.from_place, closure))
    }
  }

  arms
}

fn closed_arm(place: Place, far_end: Place, closure: Closure) -> ClosedArm {
  ClosedArm { place, far_end, starts_at: closure.starts_at, ends_at: closure.ends_at }
}

proof fn arms_show_junction(
  roads: [Road],
  closures: [Closure],
  arms: [ClosedArm],
  place: Place,
  moment: Moment,
) {
  require every road in roads {
    every closure in closures { road.has_arms_in(arms, closure) }
  }

  claim if is_closed_junction(roads, closures, place, moment) {
    junction.close_junction(arms, place, moment)
  }

  prove every road in roads {
    if road.is_closed_from(place, closures, moment) {
      any arm in arms {
        arm.place == place and arm.far_end == road.far_end(place) and arm.covers(moment)
      }
    }
  }
}

// ## The network

// One direction of a road. These are indexes of Network's links and places.
data Step { link: Size, from: Size, to: Size, is_reversed: Bool }

pub type Network {
  pub readonly roads: List<Road>,
  pub readonly closures: List<Closure>,
  pub readonly station_places: List<Place>,
  links: List<Link>,
  junctions: Map<Text, Junction>,
  places: Map<Text, Size>,
  steps_from: List<List<Step>>,
}
  claim every link in @links { @roads.has(link.road) and link.knows(@closures) }
  claim every place: Place, moment: Moment {
    if is_closed_junction(@roads, @closures, place, moment) {
      @junctions.get(place) is some(found) and found.is_closed(moment)
    }
  }

pub fn Network.new(roads: [Road], closures: [Closure], station_places: [Place]) -> Network {
  claim result.roads == roads and result.closures == closures
  claim result.station_places == station_places

  var places = Map<Text, Size>(), steps_from = List<List<Step>>()
  for link, road in roads {
    from = copy places.get_or_insert(road.from_place, places.size)
    to = copy places.get_or_insert(road.to_place, places.size)
    steps_from.grow_to(places.size, [])
    steps_from[from].push(Step { link, from, to, is_reversed: false })
    if not road.is_one_way {
      steps_from[to].push(Step { link, from: to, to: from, is_reversed: true })
    }
  }

  links = roads.map(road => Link(road, closures))
  arms = closed_arms(links)

  prove every place: Place, moment: Moment {
    if is_closed_junction(roads, closures, place, moment) {
      junction.close_junction(arms, place, moment)
    }
  } by {
    arms_show_junction(roads, closures, arms, place, moment)
  }

  junctions = junction.by_place(arms)
  Network { roads, closures, station_places, links, junctions, places, steps_from }
}

// What holds a van at a place. Nothing does if it's setting out from a station's.
fn Network.junction_at(self, place: Str, is_setting_out: Bool) -> read Junction {
  if is_setting_out and @station_places.any(each => each == place) { return always_open }
  @junctions.get(place) else always_open
}

// The soonest that a van can be at a place, and its last step there, unless it began there.
data Visit { at: Moment, by: Step? }

fn is_sooner(a: (Moment, Size), b: (Moment, Size)) -> Bool { a.0 < b.0 }

// Dijkstra's algorithm. It's right with closures too: a van may wait, so it never pays to be later.
fn Network.search(self, origin: Str, leaves_at: Moment) -> List<Visit?> {
  var visits: List<Visit?> = List.filled(@places.size, none)
  start = @places.get(origin) else return visits
  visits[start] = Visit { at: leaves_at, by: none }

  var queue = Heap<(Moment, Size)>()
  queue.push((leaves_at, start), is_sooner)
  while queue.pop(is_sooner) is some((ready, place)) {
    if visits[place] is some(best) and best.at < ready { continue }

    here = @junction_at(@places.key_at(place), is_setting_out: place == start)
    for step in @steps_from[place] {
      link = @links[step.link]
      at = link.earliest_entry(here, ready) + link.road.travel_time()
      if visits[step.to] is some(known) and known.at <= at { continue }
      visits[step.to] = Visit { at, by: step }
      queue.push((at, step.to), is_sooner)
    }
  }

  visits
}

// The soonest that a van can be at each destination, or none where no road leads.
pub fn Network.arrivals(
  self,
  origin: Str,
  leaves_at: Moment,
  destinations: [Place],
) -> List<Moment?> {
  visits = @search(origin, leaves_at)
  destinations.map(place => {
    if place == origin { some(leaves_at) } else { visits[try @places.get(place)]?.at }
  })
}

// ## Routes

// If the van gets to `from_place` before `enters_at`, it waits there.
pub data Leg is Json {
  road_id: RoadId,
  from_place: Place,
  to_place: Place,
  enters_at: Moment,
  leaves_at: Moment,
}

pub data Route { legs: List<Leg>, arrives_at: Moment }

// The leg is given its road's whole travel time, and no part of that falls in a closure of the road
// or of one that it crosses.
pub spec fn Network.is_open_for(self, leg: Leg) -> Bool {
  any road in @roads {
    road.id == leg.road_id
      and leg.leaves_at == leg.enters_at + road.seconds * 1s
      and every closure in @closures {
        if closure.road_id == road.id or road.crosses.has(closure.road_id) {
          closure.ends_at <= leg.enters_at or leg.leaves_at <= closure.starts_at
        }
      }
  }
}

// No leg meets a closure, and none leaves a closed junction, unless it's the first and sets out
// from a station's place.
pub spec fn Network.allows(self, legs: [Leg]) -> Bool {
  every at, leg in legs {
    @is_open_for(leg)
      and ((at == 0 and @station_places.has(leg.from_place))
        or not is_closed_junction(@roads, @closures, leg.from_place, leg.enters_at))
  }
}

fn Network.drive(self, step: Step, ready: Moment, is_setting_out: Bool) -> Leg {
  claim @is_open_for(result)
  claim (is_setting_out and @station_places.has(result.from_place))
    or not is_closed_junction(@roads, @closures, result.from_place, result.enters_at)

  link = @links[step.link]
  road = link.road
  from_place = if step.is_reversed { road.to_place } else { road.from_place }
  enters_at = link.earliest_entry(@junction_at(from_place, is_setting_out), ready)
  Leg {
    road_id: road.id,
    from_place,
    to_place: if step.is_reversed { road.from_place } else { road.to_place },
    enters_at,
    leaves_at: enters_at + road.travel_time(),
  }
}

fn Network.quickest_steps(self, origin: Str, destination: Str, leaves_at: Moment) -> List<Step>? {
  var steps = List<Step>()
  if origin == destination { return steps }

  visits = @search(origin, leaves_at)
  var visit = try visits[try @places.get(destination)]
  while visit.by is some(step) {
    steps.push(step)
    visit = visits[step.from] else panic("a step starts from a place that was visited")
  }

  steps.reversed()
}

// Returns none if no road leads there.
pub fn Network.route(self, origin: Str, destination: Str, leaves_at: Moment) -> Route? {
  claim if result is some(found) { @allows(found.legs) }

  var legs = List<Leg>(), arrives_at = leaves_at
  for step in try @quickest_steps(origin, destination, leaves_at) {
    next = @drive(step, arrives_at, is_setting_out: legs.is_empty())
    arrives_at = next.leaves_at
    legs.push(next)
  }

  Route { legs, arrives_at }
}

// The harm, from the runners' side: at no instant of a closure is a van on their road.
pub proof fn closed_road_is_empty(network: Network, leg: Leg, closure: Closure, instant: Moment) {
  require network.is_open_for(leg) and network.closures.has(closure)
  require closure.starts_at <= instant < closure.ends_at
  claim not (leg.road_id == closure.road_id and leg.enters_at <= instant < leg.leaves_at)
}
