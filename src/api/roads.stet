// The roads that vans may take, with the travel times and closures that the chief supplies.
import error
import json { Json }
import sql { Row }
import server/db { Tx }
import server/http { Created }
import server/row
import server/verbs { Verbs }
import ../access { Chief, Crew }
import ../core/routing { Closure, Road, TravelSeconds }
import ../core/units { Place, RoadId }
import ./quotas

pub fn add_routes(edit router: http.Router<Text>) {
  router.query("GET /roads", list_roads)
  router.change("POST /roads", add_road)
  router.change("PATCH /roads/:id", change_road)
  router.change("DELETE /roads/:id", remove_road)
  router.read("GET /closures", list_closures)
  router.change("POST /roads/:id/closures", add_closure)
  router.change("DELETE /closures/:id", remove_closure)
}

fn with_crossings() -> sql.Rows<Road> {
  """
    select road.*,
      array(select crossed_id from {access.crossings()} where road_id = road.id order by 1) as crosses
    from {access.roads()}
    """
}

pub fn load_roads(edit tx: Tx) -> List<Road> {
  tx.all<Road>("select * from {with_crossings()} roads order by id")
}

fn list_roads(_: Crew, edit tx: Tx) -> List<Road> { load_roads(edit tx) }

data Details is Json, Row {
  from_place: Place,
  to_place: Place,
  seconds: TravelSeconds,
  is_one_way: Bool = false,
  crosses: List<RoadId> = [],
}

data Added is Json, Row { id: RoadId }

fn add_road(chief: Chief, edit tx: Tx, new: Details) -> Created<Added> {
  quotas.check_under(edit tx, "select count(*) from {access.roads()}", quotas.roads)
  added = row.required(tx.execute_one<Added>("""
    insert into {access.roads_for(chief)} (from_place, to_place, seconds, is_one_way)
    values ({new.from_place}, {new.to_place}, {new.seconds}, {new.is_one_way}) returning id
    """))
  set_crossings(edit tx, chief, added.id, new.crosses)
  Created(added)
}

fn change_road(chief: Chief, edit tx: Tx, id: RoadId, patch: http.Patch<Details>) {
  saved = error.found(tx.one<Details>("select * from {with_crossings()} roads where id = {id}"))
  new = patch.applied_to(saved)
  tx.must_change("""
    update {access.roads_for(chief)}
    set from_place = {new.from_place}, to_place = {new.to_place}, seconds = {new.seconds},
      is_one_way = {new.is_one_way}
    where id = {id}
    """)
  set_crossings(edit tx, chief, id, new.crosses)
}

// A crossing is saved for both of its roads, so closing either one stops vans on the other.
fn set_crossings(edit tx: Tx, chief: Chief, id: RoadId, crosses: [RoadId]) {
  known = tx.all<RoadId>("select id from {access.roads()} where id = any({crosses}) and id <> {id}")
  if known.size != crosses.size {
    fail error.bad_request("`crosses` has to list other roads, once each", code: "unknown_road")
  }

  crossings = access.crossings_for(chief)
  tx.execute("delete from {crossings} where road_id = {id} or crossed_id = {id}")
  for other in crosses {
    quotas.check_under(edit tx, "select count(*) / 2 from {crossings}", quotas.crossings)
    tx.execute("insert into {crossings} (road_id, crossed_id) values ({id}, {other})")
    tx.execute("insert into {crossings} (road_id, crossed_id) values ({other}, {id})")
  }
}

fn remove_road(chief: Chief, edit tx: Tx, id: RoadId) {
  // Its closures would go with it, and vans would then cut across it.
  if tx.one<Int>("select id from {access.closures()} where road_id = {id} limit 1") is not none {
    fail error.conflict("delete the road's closures first", code: "has_closures")
  }

  tx.must_change("delete from {access.roads_for(chief)} where id = {id}")
}

data NewClosure is Json { starts_at: Moment, ends_at: Moment }
  where starts_at < ends_at, "a closure has to end after it starts"

data SavedClosure is Json, Row { id: Int, road_id: RoadId, starts_at: Moment, ends_at: Moment }

fn list_closures(_: Crew) -> List<SavedClosure> {
  db.all<SavedClosure>("select * from {access.closures()} order by starts_at, id")
}

fn add_closure(chief: Chief, edit tx: Tx, id: RoadId, new: NewClosure) -> Created<SavedClosure> {
  road_id = error.found(tx.one<RoadId>("select id from {access.roads()} where id = {id}"))
  quotas.check_under(edit tx, "select count(*) from {access.closures()}", quotas.closures)
  saved = tx.execute_one<SavedClosure>("""
    insert into {access.closures_for(chief)} (road_id, starts_at, ends_at)
    values ({road_id}, {new.starts_at}, {new.ends_at}) returning *
    """)
  Created(row.required(saved))
}

fn remove_closure(chief: Chief, edit tx: Tx, id: Int) {
  tx.must_change("delete from {access.closures_for(chief)} where id = {id}")
}
