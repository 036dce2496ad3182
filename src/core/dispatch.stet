// The chief's view at one moment: what each station lacks or can spare once the moves under way are
// allowed for, and whether another move may be ordered.
import json { Json }
import sql { Row }
import ./course { Course }
import ./forecast { Outlook, Station }
import ./move { Move, Order }
import ./routing { Closure, Leg, Network, Road }
import ./site { Cargo, Depot, Site }
import ./timetable { Timetable, could_arrive_before }
import ./units { Cases, Load, MoveId, Place, ShownMoment, StationId, VanId }

pub data Van is Row { id: VanId, capacity: Load, place: Place, is_in_service: Bool = true }

// All that's read from the database. `moves` has just those that are ordered or loaded.
pub data Facts {
  now: Moment,
  course: Course,
  stations: List<Station>,
  depots: List<Depot> = [],
  roads: List<Road>,
  closures: List<Closure> = [],
  vans: List<Van>,
  moves: List<Move> = [],
}

// A move under way. `cases` is as much of its cargo as it can be expected to bring, and `ready_at`
// is none if its van can't get there.
pub type Booking {
  pub readonly order: Order,
  pub readonly cargo: Cargo,
  pub readonly cases: Cases,
  pub readonly is_loaded: Bool,
  pub readonly ready_at: Moment?,
}
  claim @cargo.to_station_id == @order.to_station_id
  claim @cargo.cases == (if @is_loaded { @cases } else { @order.cases })

pub type Board {
  pub readonly now: Moment,
  pub readonly course: Course,
  pub readonly timetable: Timetable,
  pub readonly outlooks: List<Outlook>,
  pub readonly depots: List<Depot>,
  pub readonly network: Network,
  pub readonly vans: List<Van>,
  pub readonly bookings: List<Booking> = [],
}
  claim @timetable.course == @course

// Only the bookings may differ.
pub spec fn Board.has_same_race(self, other: Board) -> Bool {
  identical(self, Board { ..other, bookings: @bookings })
}

// The booking is this move's. It counts on what's on board, or else on as much of the order as the
// source can spare after the earlier ones.
spec fn Board.accounts_for(self, job: Move, booking: Booking, earlier: [Booking]) -> Bool {
  source_id = job.order.from_station_id
  left = @site(source_id).cases_spare() - cases_promised(earlier, source_id)
  is_in_service = @van(job.order.van_id).is_in_service

  booking.order == job.order
    and booking.is_loaded == (job.state == :loaded)
    and booking.cases
      == (if booking.is_loaded { job.on_board } else { left.clamp(0, job.order.cases) })
    and booking.ready_at == (if is_in_service { @directions(job)?.ready_at } else { none })
}

pub fn Board.new(facts: Facts) -> Board {
  // The other claims speak of the board, and these say that it holds just what was read.
  claim result.now == facts.now and result.course == facts.course and result.vans == facts.vans
  claim result.network.roads == facts.roads and result.network.closures == facts.closures
  claim result.network.station_places == facts.stations.map(station => station.place)
  claim result.outlooks == forecast.project(facts.course, facts.stations, facts.now)
  claim result.depots == facts.depots
  claim result.bookings.size == facts.moves.size
  claim every at, job in facts.moves {
    result.accounts_for(job, result.bookings[at], result.bookings[..at])
  }

  var board = Board {
    now: facts.now,
    course: facts.course,
    timetable: Timetable(facts.course),
    outlooks: forecast.project(facts.course, facts.stations, facts.now),
    depots: facts.depots,
    network: Network(facts.roads, facts.closures, facts.stations.map(station => station.place)),
    vans: facts.vans,
  }

  for job in facts.moves { board.bookings.push(board.booking_for(job)) }
  board
}

fn Board.booking_for(self, job: Move) -> Booking {
  claim @accounts_for(job, result, @bookings)

  (order, cargo, is_loaded) = (job.order, job.cargo(), job.state == :loaded)

  // The source may no longer be able to spare all that was ordered.
  available = @cases_available(@site(order.from_station_id))
  cases = if is_loaded { Int(cargo.cases) } else { min(Int(cargo.cases), available) }
  ready_at = if @van(order.van_id).is_in_service { @directions(job)?.ready_at } else { none }
  Booking { order, cargo, cases, is_loaded, ready_at }
}

pub fn Board.outlook(self, id: StationId) -> read Outlook {
  claim result.station.id == id and @outlooks.has(result)

  @outlooks.first_where(each => each.station.id == id) else panic("the station was looked up first")
}

pub fn Board.site(self, id: StationId) -> Site { site.find(@outlooks, @depots, id) }

pub fn Board.depot(self, id: StationId) -> read Depot? {
  claim match result {
    some(found) => found.id == id and @depots.has(found)
    none => every each in @depots { each.id != id }
  }

  @depots.first_where(each => each.id == id)
}

// The stations come first, each at its outlook's index.
pub fn Board.sites(self) -> List<Site> {
  var sites = List<Site>()
  for outlook in @outlooks { sites.push(:station(outlook)) }
  for depot in @depots { sites.push(:depot(depot)) }
  sites
}

fn Board.van(self, id: VanId) -> read Van {
  claim result.id == id and @vans.has(result)

  @vans.first_where(each => each.id == id) else panic("the van was looked up first")
}

pub fn Board.is_free(self, van: Van) -> Bool {
  van.is_in_service and not @bookings.any(booking => booking.order.van_id == van.id)
}

// ## Trips

// At `ready_at` the cases have been unloaded.
pub data Trip is Json { to_pickup: List<Leg>, to_drop_off: List<Leg>, ready_at: ShownMoment }

pub spec fn Trip.keeps_off_closed_roads(self, network: Network) -> Bool {
  network.allows(@to_pickup) and network.allows(@to_drop_off)
}

pub fn Board.handling_time(self) -> Duration { @course.race.handling_seconds * 1s }

// When a van that arrives then has unloaded. If that's not before the year 10000, it has no route.
pub fn Board.unloaded_at(self, arrives_at: Moment) -> ShownMoment? {
  ShownMoment.of(arrives_at + @handling_time())
}

// The van sets out now, from where it was last known to be.
fn Board.trip(self, order: Order, is_loaded: Bool) -> Trip? {
  claim if result is some(found) { found.keeps_off_closed_roads(@network) }

  start = @van(order.van_id).place
  pickup = if is_loaded { start } else { @site(order.from_station_id).place() }
  first = try @network.route(start, pickup, @now)
  leaves_at = if is_loaded { @now } else { first.arrives_at + @handling_time() }
  second = try @network.route(pickup, @site(order.to_station_id).place(), leaves_at)
  Trip {
    to_pickup: first.legs,
    to_drop_off: second.legs,
    ready_at: try @unloaded_at(second.arrives_at),
  }
}

// Directions are never saved, so they allow for a closure that came after the order.
pub fn Board.directions(self, job: Move) -> Trip? {
  claim if result is some(found) { found.keeps_off_closed_roads(@network) }

  @trip(job.order, is_loaded: job.state == :loaded)
}

// ## Supply and demand

// The cases that vans have been told to fetch from the site, and haven't loaded yet.
pub spec fn cases_promised(bookings: [Booking], id: StationId) -> Int {
  bookings.sum(each => {
    if each.order.from_station_id == id and not each.is_loaded { each.order.cases } else { 0 }
  })
}

pub fn Board.cases_available(self, source: Site) -> Int {
  claim result >= 0
  claim every cases: Load {
    (cases <= result) == source.can_do_without(cases_promised(@bookings, source.id()) + cases)
  }

  id = source.id()
  waiting = @bookings.filter(each => each.order.from_station_id == id and not each.is_loaded)
  max(source.cases_spare() - waiting.sum(each => Int(each.order.cases)), 0)
}

// What was ordered to the site or, once loaded, what's on board.
pub spec fn cases_bound_for(bookings: [Booking], id: StationId) -> Int {
  bookings.sum(each => {
    if each.order.to_station_id != id {
      0
    } else if each.is_loaded {
      each.cases
    } else {
      each.order.cases
    }
  })
}

pub fn Board.room(self, depot: Depot) -> Int {
  claim result == max(depot.fill_to - depot.on_hand - cases_bound_for(@bookings, depot.id), 0)

  depot.room(@bookings.map(each => each.cargo))
}

// Cases that a station lacks, and that no van is bringing by the deadline.
pub data Gap { cases: Int, deadline: Moment }

spec fn cases_unloaded_before(bookings: [Booking], id: StationId, moment: Moment) -> Int {
  bookings.sum(each => {
    if each.order.to_station_id == id and each.ready_at is some(at) and at < moment {
      each.cases
    } else {
      0
    }
  })
}

// At no time until then does a runner find the table empty, given these vans' loads as they come.
spec fn Board.stays_stocked(self, outlook: Outlook, until: Moment, loads: [Booking]) -> Bool {
  every moment: Moment {
    if moment <= until {
      outlook.lasts_until(@course, cases_unloaded_before(loads, outlook.station.id, moment), moment)
    }
  }
}

// What "in time" means: the station won't have run dry, and its last runner won't have gone by. Any
// time will do for a depot. It calls none of the code that works out a deadline.
pub spec fn Board.is_in_time(self, id: StationId, ready_at: Moment, loads: [Booking]) -> Bool {
  :station(outlook) = @site(id) else return true
  @is_in_time_for(outlook, ready_at, loads)
}

spec fn Board.is_in_time_for(self, outlook: Outlook, ready_at: Moment, loads: [Booking]) -> Bool {
  slow_pace = @course.race.slow_seconds_per_km
  outlook.runners_to_come > 0
    and @stays_stocked(outlook, ready_at, loads)
    and not could_arrive_before(
      @course,
      @course.runners_in_race(),
      outlook.station.meters,
      slow_pace,
      ready_at,
    )
}

spec fn Board.cases_due_in_time(self, outlook: Outlook) -> Int {
  @bookings.sum(each => {
    is_due = each.order.to_station_id == outlook.station.id
      and each.ready_at is some(at)
      and @is_in_time_for(outlook, at, @bookings)
    if is_due { each.cases } else { 0 }
  })
}

// The cases that vans will have unloaded at the station by some time.
fn Board.cases_brought(self, id: StationId, by: Moment) -> Int {
  claim result >= 0
  claim every moment: Moment {
    before = cases_unloaded_before(@bookings, id, moment)
    if moment > by { before >= result } else { before <= result }
  }

  // A microsecond is a Moment's smallest step, and the last Moment has none after it.
  claim if by + 1us > by { result == cases_unloaded_before(@bookings, id, by + 1us) }

  @bookings.sum(each => {
    if each.order.to_station_id == id and each.ready_at is some(at) and at <= by {
      Int(each.cases)
    } else {
      0
    }
  })
}

// When the station would run dry. Each load that comes by then puts that off.
fn Board.runs_dry_at(self, outlook: Outlook) -> Moment? {
  claim every until: Moment {
    @stays_stocked(outlook, until, @bookings) == (until <= (result else until))
  }

  var coming = 0
  loop {
    // The station lasts through the time before these cases have all come.
    invariant every moment: Moment {
      before = cases_unloaded_before(@bookings, outlook.station.id, moment)
      before >= coming or outlook.lasts_until(@course, before, moment)
    }

    dry_at = try outlook.runs_dry_at(@timetable, coming)
    brought = @cases_brought(outlook.station.id, dry_at)
    if brought <= coming { return dry_at }
    coming = brought
  }
}

pub fn Board.last_runner_at(self, outlook: Outlook) -> Moment {
  last_runner = @course.runners_in_race()
  @timetable.arrival(last_runner, outlook.station.meters, @course.race.slow_seconds_per_km)
}

// What it would take to keep the station from running dry.
pub fn Board.gap_before_dry(self, outlook: Outlook) -> Gap? {
  @gap(outlook, try @runs_dry_at(outlook))
}

// What would still be of use to the station, at any time until its last runner has passed.
pub fn Board.gap_before_last_runner(self, outlook: Outlook) -> Gap? {
  @gap(outlook, @last_runner_at(outlook))
}

fn Board.gap(self, outlook: Outlook, deadline: Moment) -> Gap? {
  cases = outlook.cases_short() - @cases_brought(outlook.station.id, deadline)
  if cases > 0 { Gap { cases, deadline } } else { none }
}

// The latest that a load is in time. A station that won't run dry still has no use for one that
// comes after its last runner, and it's none if that runner has gone by.
pub fn Board.deadline(self, id: StationId) -> Moment? {
  claim every ready_at: Moment {
    @is_in_time(id, ready_at, @bookings) == (result is some(latest) and ready_at <= latest)
  }

  outlook = @outlook(id)
  if outlook.runners_to_come == 0 { return none }

  last_runner_at = @last_runner_at(outlook)
  min(@runs_dry_at(outlook) else last_runner_at, last_runner_at)
}

fn Board.meets_deadline(self, id: StationId, ready_at: Moment) -> Bool {
  @site(id) is :depot(_) or (@deadline(id) is some(latest) and ready_at <= latest)
}

// The station's shortage, less what the moves under way will bring it in time.
pub fn Board.cases_wanted(self, id: StationId) -> Int {
  claim result == max(@outlook(id).cases_short() - @cases_due_in_time(@outlook(id)), 0)

  brought = if @deadline(id) is some(latest) { @cases_brought(id, latest) } else { 0 }
  max(@outlook(id).cases_short() - brought, 0)
}

// `cases` is what the van has on board, or can still expect to load.
pub data Progress { move_id: MoveId, cases: Int, ready_at: Moment?, is_in_time: Bool }
pub Progress is Json { writes_null = true }

pub fn Board.progress(self, job: Move) -> Progress {
  claim result.is_in_time
    == (result.ready_at is some(at) and @is_in_time(job.order.to_station_id, at, @bookings))
  claim any booking in @bookings {
    booking.order.van_id == job.order.van_id
      and booking.cases == result.cases
      and booking.ready_at == result.ready_at
  }

  booking = @bookings.first_where(each => each.order.van_id == job.order.van_id)
    else panic("each move under way has a booking")
  is_in_time = booking.ready_at is some(at) and @meets_deadline(job.order.to_station_id, at)
  Progress { move_id: job.id, cases: booking.cases, ready_at: booking.ready_at, is_in_time }
}

// ## Orders

pub type OrderError =
  | same_station
  | van_not_free
  | over_capacity
  | not_spare
  | no_room
  | no_route
  | too_late

// The order's van is in service, can carry it, and has none of these jobs.
pub spec fn Board.has_van_for(self, order: Order, jobs: [Booking]) -> Bool {
  van = @van(order.van_id)
  van.is_in_service
    and order.cases <= van.capacity
    and every job in jobs { job.order.van_id != order.van_id }
}

// The source can do without these cases, on top of those that it has already promised.
pub spec fn Board.has_stock_for(self, order: Order) -> Bool {
  id = order.from_station_id
  @site(id).can_do_without(cases_promised(@bookings, id) + order.cases)
}

// If it's to a depot, these cases fit there beside those on hand and on their way.
pub spec fn Board.has_room_for(self, order: Order) -> Bool {
  depot = @depot(order.to_station_id) else return true
  depot.on_hand + cases_bound_for(@bookings, depot.id) + order.cases <= depot.fill_to
}

// Returns the trip that the van would make, or fails if the move mustn't be ordered.
pub fn Board.check(self, order: Order, may_be_late: Bool) -> Trip {
  claim if succeeds { @has_stock_for(order) }
  claim if succeeds { @has_room_for(order) }
  claim if succeeds { result.keeps_off_closed_roads(@network) }
  claim if succeeds and not may_be_late {
    @is_in_time(order.to_station_id, result.ready_at, @bookings)
  }

  claim if succeeds { @has_van_for(order, @bookings) }

  // And nothing else is refused.
  claim if order.from_station_id != order.to_station_id
      and @has_van_for(order, @bookings)
      and @has_stock_for(order)
      and @has_room_for(order)
      and @trip(order, is_loaded: false) is some(made)
      and (may_be_late or @is_in_time(order.to_station_id, made.ready_at, @bookings)) {
    succeeds
  }

  van = @van(order.van_id)
  if order.from_station_id == order.to_station_id { fail OrderError.same_station }
  if not @is_free(van) { fail OrderError.van_not_free }
  if order.cases > van.capacity { fail OrderError.over_capacity }
  if order.cases > @cases_available(@site(order.from_station_id)) { fail OrderError.not_spare }
  if @depot(order.to_station_id) is some(depot) and order.cases > @room(depot) {
    fail OrderError.no_room
  }

  trip = @trip(order, is_loaded: false) else fail OrderError.no_route
  if not may_be_late and not @meets_deadline(order.to_station_id, trip.ready_at) {
    fail OrderError.too_late
  }

  trip
}

// What a van will bring if it's given the order, and makes that trip.
pub fn Booking.new(order: Order, trip: Trip) -> Booking {
  Booking {
    order,
    cargo: order.cargo(),
    cases: order.cases,
    is_loaded: false,
    ready_at: trip.ready_at,
  }
}

// Checks the order, and then counts it among the moves under way.
pub fn Board.book(edit self, order: Order, may_be_late: Bool) -> Trip {
  claim if succeeds {
    (old self).check(order, may_be_late) returns trip and trip == result
  }

  claim if succeeds { @bookings == old @bookings + [Booking(order, result)] }
  claim @has_same_race(old self)

  trip = @check(order, may_be_late)
  @bookings.push(Booking(order, trip))
  trip
}
