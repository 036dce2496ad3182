// The vans: what each carries, who drives it, and where it was last known to be.
import error
import json { Json }
import sql { Row }
import server/db { Tx }
import server/http { Created }
import server/row
import server/verbs { Verbs }
import ../access { Chief, Crew }
import ../core/move { Move }
import ../core/units { AccountId, Load, Name, Place, VanId }
import ./accounts
import ./quotas

pub fn add_routes(edit router: http.Router<Text>) {
  router.read("GET /vans", list_vans)
  router.change("POST /vans", add_van)
  router.change("PATCH /vans/:id", change_van)
  router.change("PUT /vans/:id/place", report_place)
}

pub data Van is Json, Row {
  id: VanId,
  name: Name,
  capacity: Load,
  place: Place,
  is_in_service: Bool,
  driver_id: AccountId?,
}

// Fails with 404 if there's no such van.
pub fn get(edit tx: Tx, id: VanId) -> Van { error.found(tx.find<Van>(access.vans(), id)) }

pub fn set_place(edit tx: Tx, caller: Crew, van: Van, place: Place) {
  tx.save(access.vans_for_driver(caller, van.driver_id), van, Van { ..van, place })
}

fn list_vans(_: Crew) -> List<Van> { db.all<Van>("select * from {access.vans()} order by id") }

data Details is Json, Row {
  name: Name,
  capacity: Load,
  place: Place,
  is_in_service: Bool = true,
  driver_id: AccountId? = none,
}

data Added is Json, Row { id: VanId }

fn add_van(chief: Chief, edit tx: Tx, new: Details) -> Created<Added> {
  accounts.check_role(edit tx, chief, new.driver_id, :driver)
  quotas.check_under(edit tx, "select count(*) from {access.vans()}", quotas.vans)
  added = tx.execute_one<Added>("""
    insert into {access.vans_for(chief)} (name, capacity, place, is_in_service, driver_id)
    values ({new.name}, {new.capacity}, {new.place}, {new.is_in_service}, {new.driver_id})
    returning id
    """)
  Created(row.required(added))
}

data Saved is Row { id: VanId, details: Details }

fn change_van(chief: Chief, edit tx: Tx, id: VanId, patch: http.Patch<Details>) {
  saved = error.found(tx.find<Saved>(access.vans(), id))
  details = patch.applied_to(saved.details)
  accounts.check_role(edit tx, chief, details.driver_id, :driver)

  job = tx.one<Move>("select * from {access.moves_under_way()} where van_id = {id}")
  if job is some(current) and current.cargo().cases > details.capacity {
    fail error.conflict("the van's job needs more room: cancel or unload it first", "over_capacity")
  }

  tx.save(access.vans_for(chief), saved, Saved { id, details })
}

data Whereabouts is Json { place: Place }

fn report_place(caller: Crew, edit tx: Tx, id: VanId, now: Whereabouts) {
  set_place(edit tx, caller, get(edit tx, id), now.place)
}
