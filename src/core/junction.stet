// When the course runs through a place. That's while closed roads join it to two or more others.
import ./units { Place }

// A road that joins `place` to another is closed, until it opens at `ends_at`.
pub data ClosedArm { place: Place, far_end: Place, starts_at: Moment, ends_at: Moment }

pub spec fn ClosedArm.covers(self, moment: Moment) -> Bool { @starts_at <= moment < @ends_at }

spec fn lead_two_ways(arms: [ClosedArm], moment: Moment) -> Bool {
  any one in arms {
    any other in arms {
      one.covers(moment) and other.covers(moment) and one.far_end != other.far_end
    }
  }
}

pub spec fn close_junction(arms: [ClosedArm], place: Place, moment: Moment) -> Bool {
  lead_two_ways(arms.filter(arm => arm.place == place), moment)
}

data Span { starts_at: Moment, ends_at: Moment }

// The times when it's closed. They're in order, with a gap after each.
pub type Junction { spans: List<Span> = [] }
  claim every span in @spans { span.starts_at < span.ends_at }
  claim every later in 0..@spans.size {
    every earlier in 0..later { @spans[earlier].ends_at < @spans[later].starts_at }
  }

pub const always_open = Junction {}

pub spec fn Junction.is_closed(self, moment: Moment) -> Bool {
  any span in @spans { span.starts_at <= moment < span.ends_at }
}

spec fn Junction.is_made_of(self, arms: [ClosedArm]) -> Bool {
  every moment: Moment { @is_closed(moment) == lead_two_ways(arms, moment) }
}

// The arms are all of one place.
pub fn Junction.new(arms: [ClosedArm]) -> Junction {
  claim result.is_made_of(arms)

  in_order = arms.sorted_by(arm => arm.starts_at)
  var junction = Junction {}
  var longest = in_order.first() else return junction

  // Each arm is only compared with the earlier one that lasts longest. If they lead the same way,
  // that one has already overlapped whatever this one does.
  for at, arm in in_order {
    invariant in_order.has(longest) and (at == 0 or in_order[..at].has(longest))
    invariant at > 0 or longest == in_order[0]
    invariant every done in in_order[..at] { done.ends_at <= longest.ends_at }
    invariant every span in junction.spans {
      every next in at..in_order.size { span.starts_at <= in_order[next].starts_at }
    }

    invariant every moment: Moment {
      junction.is_closed(moment) == lead_two_ways(in_order[..at], moment)
    }

    if arm.far_end != longest.far_end {
      junction.close(arm.starts_at, min(arm.ends_at, longest.ends_at))
    }

    if arm.ends_at > longest.ends_at { longest = arm }
  }

  junction
}

fn Junction.close(edit self, starts_at: Moment, ends_at: Moment) {
  proved require every span in @spans { span.starts_at <= starts_at }
  claim every span in @spans { span.starts_at <= starts_at }
  claim every moment: Moment {
    @is_closed(moment) == ((old self).is_closed(moment) or starts_at <= moment < ends_at)
  }

  if ends_at <= starts_at { return }

  if edit @spans.last() is some(last) and starts_at <= last.ends_at {
    last.ends_at = max(last.ends_at, ends_at)
  } else {
    @spans.push(Span { starts_at, ends_at })
  }
}

// The first time from `ready` on at which it's open.
pub fn Junction.opens_at(self, ready: Moment) -> Moment {
  claim result >= ready and not @is_closed(result)

  next = @spans.get(@spans.partition_point(span => span.ends_at <= ready)) else return ready
  if next.starts_at <= ready { next.ends_at } else { ready }
}

// It leaves out a place that has no closed road.
pub fn by_place(arms: [ClosedArm]) -> Map<Text, Junction> {
  claim every place: Place, moment: Moment {
    if close_junction(arms, place, moment) {
      result.get(place) is some(found) and found.is_closed(moment)
    }
  }

  groups = arms.group_by(arm => arm.place)
  prove every arm in arms { groups.get(arm.place) is some(own) and own.has(arm) }

  var junctions = Map<Text, Junction>()
  for place, own in groups {
    invariant every done, its in groups {
      _rest.has(done) or (junctions.get(done) is some(found) and found.is_made_of(its))
    }

    junctions[place] = Junction(own)
  }

  junctions
}
