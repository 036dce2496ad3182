// Each station's outlook, worked out afresh from the latest counts and reports.
import json { Json }
import sql { Row }
import server/db { Tx }
import server/http
import server/verbs { Verbs }
import ../access { Crew }
import ../core/forecast { Outlook, Station }
import ../core/report { Log }
import ../core/timetable { Timetable }
import ../core/units { Cases, Meters, Place, ShownMoment, StationId, shown_deadline }
import ./reports
import ./timing

pub fn add_routes(edit router: http.Router<Text>) { router.read("GET /forecast", show_forecast) }

data StationRow is Row { id: StationId, meters: Meters, place: Place, on_hand: Cases }

// Returns them in the order that runners meet them.
pub fn load_stations(edit tx: Tx) -> List<Station> {
  logs = reports.load_logs(edit tx)
  rows = tx.all<StationRow>("""
    select station.id, meters, place, on_hand
    from {access.stations()} join {access.stocks()} on stock.id = station.id
    order by meters, station.id
    """)
  rows.map(found => Station {
    id: found.id,
    meters: found.meters,
    place: found.place,
    on_hand: found.on_hand,
    log: logs.get(found.id) else Log {},
  })
}

data OutlookView {
  station_id: StationId,
  meters: Meters,
  reported_at: Moment?,
  on_hand: Cases,
  runners_to_come: Int,
  cases_per_1000_runners: Int,
  cases_needed: Int,
  cases_short: Int,
  cases_spare: Int,
  runs_dry_at: ShownMoment?,
}

OutlookView is Json { writes_null = true }

fn describe(timetable: Timetable, outlook: Outlook) -> OutlookView {
  OutlookView {
    station_id: outlook.station.id,
    meters: outlook.station.meters,
    reported_at: outlook.station.log.last?.at,
    on_hand: outlook.station.on_hand,
    runners_to_come: outlook.runners_to_come,
    cases_per_1000_runners: outlook.likely.rate.cases_for(1_000),
    cases_needed: outlook.cases_needed(),
    cases_short: outlook.cases_short(),
    cases_spare: outlook.cases_spare(),
    runs_dry_at: outlook.runs_dry_at(timetable).map(at => shown_deadline(at)),
  }
}

fn show_forecast(_: Crew, request: http.Request) -> List<OutlookView> {
  (course, stations) = db.snapshot(tx => (timing.load_course(edit tx), load_stations(edit tx)))
  now = Clock.now()
  request.compute(() => {
    timetable = Timetable(course)
    forecast.project(course, stations, now).map(outlook => describe(timetable, outlook))
  })
}
