// The drink stations: where each is on the course, where vans reach it, and who captains it.
import error
import json { Json }
import sql { Row }
import server/db { Tx }
import server/http { Created }
import server/row
import server/verbs { Verbs }
import ../access { Chief, Crew }
import ../core/units { AccountId, Meters, Name, Place, StationId }
import ./accounts
import ./ledger
import ./quotas

pub fn add_routes(edit router: http.Router<Text>) {
  router.query("GET /stations", list_stations)
  router.change("POST /stations", add_station)
  router.change("PATCH /stations/:id", change_station)
}

pub data Station is Json, Row {
  id: StationId,
  name: Name,
  meters: Meters,
  place: Place,
  captain_id: AccountId?,
}

// Fails with 404 if there's no such station.
pub fn get(edit tx: Tx, id: StationId) -> Station {
  error.found(tx.find<Station>(access.stations(), id))
}

pub fn has(edit tx: Tx, id: StationId) -> Bool {
  tx.find<Station>(access.stations(), id) is not none
}

fn list_stations(_: Crew, edit tx: Tx) -> List<Station> {
  tx.all<Station>("select * from {access.stations()} order by meters, id")
}

data Details is Json, Row {
  name: Name,
  meters: Meters,
  place: Place,
  captain_id: AccountId? = none,
}

data Added is Json, Row { id: StationId }

fn add_station(chief: Chief, edit tx: Tx, new: Details) -> Created<Added> {
  accounts.check_role(edit tx, chief, new.captain_id, :captain)
  quotas.check_under(edit tx, "select count(*) from {access.stations()}", quotas.stations)
  added = row.required(tx.execute_one<Added>("""
    insert into {access.stations_for(chief)} (name, meters, place, captain_id)
    values ({new.name}, {new.meters}, {new.place}, {new.captain_id}) returning id
    """))
  ledger.open_books(edit tx, added.id)
  Created(added)
}

data Saved is Row { id: StationId, details: Details }

fn change_station(chief: Chief, edit tx: Tx, id: StationId, patch: http.Patch<Details>) {
  saved = error.found(tx.find<Saved>(access.stations(), id))
  details = patch.applied_to(saved.details)
  accounts.check_role(edit tx, chief, details.captain_id, :captain)
  tx.save(access.stations_for(chief), saved, Saved { id, details })
}
