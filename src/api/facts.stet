// Reads all that a plan, an order or a driver's directions go by.
import server/db { Tx }
import ../access
import ../core/dispatch { Facts }
import ./depots
import ./forecasts
import ./roads
import ./timing

pub fn load_facts(edit tx: Tx) -> Facts {
  Facts {
    now: Clock.now(),
    course: timing.load_course(edit tx),
    stations: forecasts.load_stations(edit tx),
    depots: depots.load_depots(edit tx),
    roads: roads.load_roads(edit tx),
    closures: tx.all("select * from {access.closures()}"),
    vans: tx.all("select * from {access.vans()} order by id"),
    moves: tx.all("select * from {access.moves_under_way()} order by id"),
  }
}
