// The depots, which hold cases and have no runners.
import error
import json { Json }
import sql { Row }
import server/db { Tx }
import server/http { Created }
import server/row
import server/verbs { Verbs }
import ../access { Chief, Crew }
import ../core/move { Move }
import ../core/site { Cargo, Depot }
import ../core/units { AccountId, Cases, Name, Place, StationId }
import ./accounts
import ./ledger
import ./quotas

pub fn add_routes(edit router: http.Router<Text>) {
  router.query("GET /depots", list_depots)
  router.change("POST /depots", add_depot)
  router.change("PATCH /depots/:id", change_depot)
}

fn stocked_depots() -> sql.Rows<Listed> {
  """
    select station.id, name, place, fill_to, captain_id, on_hand
    from {access.depots()} join {access.stocks()} on stock.id = station.id
    """
}

// Returns them by id.
pub fn load_depots(edit tx: Tx) -> List<Depot> {
  tx.all<Depot>("select * from {stocked_depots()} depots order by id")
}

data Listed is Row { depot: Depot, name: Name, captain_id: AccountId? }

data DepotView is Json {
  id: StationId,
  name: Name,
  place: Place,
  fill_to: Cases,
  captain_id: AccountId?,
  on_hand: Cases,
  room: Int,
}

fn Listed.view(self, under_way: [Cargo]) -> DepotView {
  DepotView {
    id: @depot.id,
    name: @name,
    place: @depot.place,
    fill_to: @depot.fill_to,
    captain_id: @captain_id,
    on_hand: @depot.on_hand,
    room: @depot.room(under_way),
  }
}

fn list_depots(_: Crew, edit tx: Tx) -> List<DepotView> {
  under_way = tx.all<Move>("select * from {access.moves_under_way()}").map(job => job.cargo())
  listed = tx.all<Listed>("select * from {stocked_depots()} depots order by id")
  listed.map(each => each.view(under_way))
}

data Details is Json, Row {
  name: Name,
  place: Place,
  fill_to: Cases,
  captain_id: AccountId? = none,
}

data Added is Json, Row { id: StationId }

fn add_depot(chief: Chief, edit tx: Tx, new: Details) -> Created<Added> {
  accounts.check_role(edit tx, chief, new.captain_id, :captain)
  quotas.check_under(edit tx, "select count(*) from {access.depots()}", quotas.depots)
  added = row.required(tx.execute_one<Added>("""
    insert into {access.depots_for(chief)} (is_depot, meters, name, place, fill_to, captain_id)
    values (true, 0, {new.name}, {new.place}, {new.fill_to}, {new.captain_id}) returning id
    """))
  ledger.open_books(edit tx, added.id)
  Created(added)
}

data Saved is Row { id: StationId, details: Details }

fn change_depot(chief: Chief, edit tx: Tx, id: StationId, patch: http.Patch<Details>) {
  saved = error.found(tx.find<Saved>(access.depots(), id))
  details = patch.applied_to(saved.details)
  accounts.check_role(edit tx, chief, details.captain_id, :captain)
  tx.save(access.depots_for(chief), saved, Saved { id, details })
}
