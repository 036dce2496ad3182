// What the chief knows or assumes before the first report comes in.
import json { Json }
import sql { Row }
import ./units { Meters }

pub type Starters = Int where 1 <= it <= 1_000_000
pub type PlannedUse = Int where 1 <= it <= 10_000
pub type SecondsPerKm = Int where 1 <= it <= 3_600
pub type HandlingSeconds = Int where 0 <= it <= 86_400

pub data Race is Json, Row {
  starts_at: Moment,
  runners: Starters,
  planned_cases_per_1000_runners: PlannedUse,  // at each station
  fast_seconds_per_km: SecondsPerKm,           // says how soon a station can run dry
  slow_seconds_per_km: SecondsPerKm,           // says how long it has runners to serve
  handling_seconds: HandlingSeconds,           // to load a van, and again to unload it
}
  where fast_seconds_per_km <= slow_seconds_per_km,
    "the fast pace can't be slower than the slow one"

// A second for each kilometer is a millisecond for each meter.
pub fn running_time(meters: Meters, pace: SecondsPerKm) -> Duration { meters * pace * 1ms }
