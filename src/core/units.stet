// The ids and quantities that the other modules share. The ranges are far beyond any real race's,
// and are tested as a request or a row is read.
import json { Json }
import sql { Row }

pub type AccountId = distinct Int
pub AccountId is Json, Row

pub type Name = Text where 1 <= it.char_count() <= 100
