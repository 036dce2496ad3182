import ./samples { closed, minute, road_between }

// From A to B is 10 minutes by road 1, which crosses road 4, or 25 by way of C.
fn town(closures: [Closure]) -> Network {
  direct = Road { ..road_between(1, "A", "B", 10), crosses: [RoadId(4)] }
  one_way = Road { ..road_between(4, "X", "Y", 5), is_one_way: true }
  roads = [direct, road_between(2, "A", "C", 10), road_between(3, "B", "C", 15), one_way]
  Network(roads, closures, station_places: [])
}

fn a_to_b(closures: [Closure]) -> (List<Int>, Moment) {
  found = town(closures).route("A", "B", minute(0)) else panic("there's always a way")
  (found.legs.map(leg => Int(leg.road_id)), found.arrives_at)
}

test "a van waits for a short closure, and goes around a long one" {
  expect a_to_b([]) == ([1], minute(10))
  expect a_to_b([closed(1, 0, 5)]) == ([1], minute(15))
  expect a_to_b([closed(1, 0, 60)]) == ([2, 3], minute(25))
}

test "a van doesn't start down a road that will close before it's through" {
  expect a_to_b([closed(1, 9, 60)]) == ([2, 3], minute(25))
  expect a_to_b([closed(1, 10, 60)]) == ([1], minute(10))
  expect a_to_b([closed(1, 11, 60), closed(1, 0, 2)]) == ([2, 3], minute(25))
}

test "a van doesn't cut across a closed road" {
  expect a_to_b([closed(4, 0, 60)]) == ([2, 3], minute(25))
}

test "there's no route against a one-way road, or to a place that no road reaches" {
  expect town([]).route("X", "Y", minute(0))?.arrives_at == minute(5)
  expect town([]).route("Y", each("X", "A", "nowhere"), minute(0)) is none
  expect town([]).route("nowhere", "nowhere", minute(0))?.arrives_at == minute(0)
}

// Roads 1 and 2 lead from A to B by way of X. Roads 3 and 4 are the course, which runs through X,
// and road 5 crosses both of them.
fn enters_from_x(closures: [Closure]) -> Moment? {
  roads = [
    road_between(1, "A", "X", 5),
    road_between(2, "X", "B", 5),
    Road { ..road_between(3, "W", "X", 5), is_one_way: true, crosses: [RoadId(5)] },
    Road { ..road_between(4, "X", "E", 5), is_one_way: true, crosses: [RoadId(5)] },
    Road { ..road_between(5, "P", "Q", 5), crosses: [RoadId(3), RoadId(4)] },
  ]

  (try Network(roads, closures, station_places: []).route("A", "B", minute(0))).legs[1].enters_at
}

test "a junction is only closed while two of its roads have closures of their own at once" {
  expect enters_from_x([closed(3, 0, 30), closed(4, 5, 20)]) == minute(20)
  expect enters_from_x([closed(3, 0, 30), closed(4, 6, 20)]) == minute(5)
  expect enters_from_x([closed(3, 0, 30), closed(4, 0, 5)]) == minute(5)
  expect enters_from_x([closed(3, 0, 30), closed(4, 0, 10), closed(4, 10, 15)]) == minute(15)
  expect enters_from_x([closed(5, 0, 30)]) == minute(5)
}

test "a van waits until its junction and its road are both open" {
  closures = [closed(3, 0, 10), closed(4, 0, 10), closed(2, 12, 20), closed(3, 20, 25)]
  expect enters_from_x(closures) == minute(20)
  expect enters_from_x(closures + [closed(4, 20, 30)]) == minute(25)
}

type Few = Int where 0 <= it <= 4
type Minutes = Int where 1 <= it <= 9
data Street { from: Few, to: Few, minutes: Minutes, is_one_way: Bool, crosses: Few? }
data Barrier { street: Few, start: Minutes, length: Minutes }

// Whether closed streets join the place to two or more others, during that minute.
fn is_junction_closed(streets: [Street], barriers: [Barrier], place: Few, now: Int) -> Bool {
  var joined = Set<Few>()
  for barrier in barriers {
    Street { from, to, .. } = streets[barrier.street]
    if barrier.start <= now < barrier.start + barrier.length and (from == place or to == place) {
      joined.extend([from, to])
    }
  }

  joined.size >= 3  // with the place itself
}

// A slow model, which tries every street at every minute. A street's id is its index, and the van
// is at place 0 from the minute `start`.
fn soonest_minutes(
  streets: [Street],
  barriers: [Barrier],
  stations: [Few],
  start: Int,
) -> List<Int?> {
  var soonest: List<Int?> = [start, none, none, none, none]
  for now in 0..60 {
    for id, street in streets {
      end = now + street.minutes
      is_barred = barriers.any(barrier => {
        (barrier.street == id or street.crosses == barrier.street)
          and max(now, barrier.start) < min(end, barrier.start + barrier.length)
      })

      if is_barred { continue }

      for (from, to) in [(street.from, street.to), (street.to, street.from)] {
        may_leave =
          (from == 0 and stations.has(0)) or not is_junction_closed(streets, barriers, from, now)
        if may_leave and soonest[from] is some(there) and there <= now {
          soonest[to] = min(soonest[to] else end, end)
        }

        if street.is_one_way { break }
      }
    }
  }

  soonest
}

test "a route is joined up, and as quick as the model's" (
  streets: [Street; 7],
  barriers: List<Barrier>,
  stations: List<Few>,
) {
  roads = List.filled_by(streets.size, id => Road {
    ..road_between(id, "{streets[id].from}", "{streets[id].to}", streets[id].minutes),
    is_one_way: streets[id].is_one_way,
    crosses: if streets[id].crosses is some(other) { [RoadId(other)] } else { [] },
  })

  closures = barriers.map(it => closed(it.street, it.start, it.start + it.length))
  network = Network(roads, closures, stations.map(place => Place("{place}")))

  for start in [0, 4, 9] {
    for goal, soonest in soonest_minutes(streets, barriers, stations, start) {
      expected = soonest.map(minutes => minute(minutes))
      found = network.route("0", "{goal}", minute(start))
      expect found?.arrives_at == expected
      expect network.arrivals("0", minute(start), ["{goal}"])[0] == expected

      var place = "0", time = minute(start)
      for leg in (found else continue).legs {
        expect leg.from_place == place and leg.enters_at >= time
        (place, time) = (leg.to_place, leg.leaves_at)
      }

      expect place == "{goal}" and expected == time
    }
  }
}
