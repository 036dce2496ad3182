// The two ends of a move. Each is a station, which keeps what its runners need, or a depot, which
// has no runners.
import sql { Row }
import ./forecast { Outlook }
import ./units { Cases, Place, StationId }

pub data Depot is Row { id: StationId, place: Place, fill_to: Cases, on_hand: Cases }

// What a move under way is bringing, and where to. That's all that was ordered or, once it's
// loaded, what's on board.
pub data Cargo { to_station_id: StationId, cases: Cases }

// Unlike a station, a depot allows for each move in full, even one that's held up.
pub fn Depot.room(self, under_way: [Cargo]) -> Int {
  incoming = under_way.sum(cargo => if cargo.to_station_id == @id { Int(cargo.cases) } else { 0 })
  max(@fill_to - @on_hand - incoming, 0)
}

pub type Site = station(read Outlook) | depot(read Depot)

// An id is only taken for a depot's if no station has it.
pub fn find(outlooks: [Outlook], depots: [Depot], id: StationId) -> Site {
  claim match result {
    :station(outlook) => outlook.station.id == id and outlooks.has(outlook)
    :depot(depot) => depot.id == id
      and depots.has(depot)
      and every each in outlooks { each.station.id != id }
  }

  if outlooks.first_where(each => each.station.id == id) is some(found) { return :station(found) }
  :depot(depots.first_where(each => each.id == id) else panic("the site was looked up first"))
}

pub fn Site.id(self) -> StationId {
  match self {
    :station(outlook) => outlook.station.id
    :depot(depot) => depot.id
  }
}

pub fn Site.place(self) -> read Place {
  match self {
    :station(outlook) => outlook.station.place
    :depot(depot) => depot.place
  }
}

pub fn Site.on_hand(self) -> Cases {
  match self {
    :station(outlook) => outlook.station.on_hand
    :depot(depot) => depot.on_hand
  }
}

// A station would still have enough for its own runners. A depot only has to have the cases.
pub spec fn Site.can_do_without(self, cases: Int) -> Bool {
  match self {
    :station(outlook) => outlook.can_do_without(cases)
    :depot(depot) => cases <= depot.on_hand
  }
}

pub fn Site.cases_spare(self) -> Int {
  claim 0 <= result <= @on_hand()
  claim every cases: Int {
    if cases > 0 { @can_do_without(cases) == (cases <= result) }
  }

  match self {
    :station(outlook) => outlook.cases_spare()
    :depot(depot) => depot.on_hand
  }
}
