// A site is a station or a depot. Either's id will do wherever cases are booked or a van is sent.
import error
import sql { Row }
import server/db { Tx }
import ../access
import ../core/units { AccountId, Place, StationId }

pub data Site is Row { id: StationId, place: Place, captain_id: AccountId? }

// Fails with 404 if there's no such station or depot.
pub fn get(edit tx: Tx, id: StationId) -> Site { error.found(tx.find<Site>(access.sites(), id)) }
