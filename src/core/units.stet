// The ids and quantities that the other modules share. The ranges are far beyond any real race's,
// and are tested as a request or a row is read.
import json { Json }
import sql { Row }

pub type AccountId = distinct Int
pub AccountId is Json, Row

// A depot has one too, which no station has.
pub type StationId = distinct Int
pub StationId is Json, Row

pub type MarkerId = distinct Int
pub MarkerId is Json, Row

pub type RoadId = distinct Int
pub RoadId is Json, Row

pub type VanId = distinct Int
pub VanId is Json, Row

pub type MoveId = distinct Int
pub MoveId is Json, Row

pub type Name = Text where 1 <= it.char_count() <= 100

// A distance along the course, from the start line.
pub type Meters = Int where 0 <= it <= 1_000_000

// Where a van can stop or turn. Roads, stations and vans meet by spelling it the same way.
pub type Place = Name

pub type Cases = Int where 0 <= it <= 1_000_000_000
pub type Runners = Int where 0 <= it <= 1_000_000
pub type Load = Int where 1 <= it <= 1_000_000  // the cases on one van

// RFC 3339 has no time after the year 9999, so each that's worked out for a caller has this type.
pub type ShownMoment = Moment where it <= end_of_9999
pub const end_of_9999 = Moment.from_seconds(253_402_300_800) - 1us

// A deadline may err early. No trip is ready after the end of 9999, so none is made late by this.
pub fn shown_deadline(deadline: Moment) -> ShownMoment { min(deadline, end_of_9999) }
