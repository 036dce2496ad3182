// Who is calling, and which rows they may reach. A statement takes each table from one of these
// functions. The whole crew may read the state of the race, and each role writes its own part.

import error
import json { Json }
import keys
import sql { Row }
import server/auth
import server/http
import server/tables
import ./core/units { AccountId }

// ## Callers

// The library knows a role by its number, and the chief's has to be the highest.
pub type Role = captain | timer | driver | chief
pub Role is Json, Row

pub type Crew = http.SignedIn<Text>
pub type Chief = http.Staff<Text>

// The first migration adds this account, which is a chief's.
const admin_id: Str = "1"

data TokenOwner is Row { id: Int, role: Role }

// The admin's token is a setting. Every other is stored, as its hash.
pub fn sign_in(request: http.SignInRequest, admin_token: keys.Key) -> auth.SignIn<Text> {
  proof = auth.verify_key("ADMIN_TOKEN", request.bearer(), admin_token) catch e {
    return auth.key_unavailable(e)
  }

  if proof is not none {
    return auth.by_proof_lookup(proof, _ => :found(copy admin_id, Int(Role.chief)))
  }

  auth.by_hash(request.bearer(), hash => {
    owner = Accounts.whole().find_by_token<TokenOwner>("token_hash", hash) else return :unknown
    :found("{owner.id}", Int(owner.role))
  })
}

pub fn account_of(caller: Crew) -> AccountId {
  AccountId(caller.id.to_int() else panic("sign_in gives each caller a number"))
}

// Fails with 403 unless the job is the caller's. A chief may report for anyone, as when a phone
// has died and the report comes by radio.
pub fn check_assigned(caller: Crew, assignee: AccountId?) {
  claim succeeds == (caller.role == Int(Role.chief) or assignee == account_of(caller))

  if caller.role != Int(Role.chief) and assignee != account_of(caller) { fail error.forbidden() }
}

// ## Tables

pub type Editable<T> = sql.Writable<T, sql.Everyone>

pub type Accounts {}

Accounts is tables.Shared {
  name = "account"
  fixed = ["role"]
}

pub fn accounts_for(_: Chief) -> Editable<Accounts> { Accounts.rows() }

pub type Races {}
Races is tables.Shared { name = "race" }

pub fn races() -> sql.Rows<Races> { Races.rows().read_only() }
pub fn races_for(_: Chief) -> Editable<Races> { Races.rows() }

// One table has both the stations and the depots.
pub type Sites {}

Sites is tables.Shared {
  name = "station"
  fixed = ["is_depot"]
}

fn station_rows() -> Editable<Sites> { Sites.rows().where("not is_depot") }
fn depot_rows() -> Editable<Sites> { Sites.rows().where("is_depot") }

pub fn sites() -> sql.Rows<Sites> { Sites.rows().read_only() }

pub fn stations() -> sql.Rows<Sites> { station_rows().read_only() }
pub fn stations_for(_: Chief) -> Editable<Sites> { station_rows() }

pub fn depots() -> sql.Rows<Sites> { depot_rows().read_only() }
pub fn depots_for(_: Chief) -> Editable<Sites> { depot_rows() }

pub type Stocks {}
Stocks is tables.Shared { name = "stock" }

pub type Entries {}
Entries is tables.Shared { name = "entry" }

pub fn stocks() -> sql.Rows<Stocks> { Stocks.rows().read_only() }
pub fn entries() -> sql.Rows<Entries> { Entries.rows().read_only() }

// package.stet lets only api/ledger.stet call these two.
pub fn stocks_for_ledger() -> Editable<Stocks> { Stocks.rows() }
pub fn entries_for_ledger() -> Editable<Entries> { Entries.rows() }

// Each station's latest report.
pub type Reports {}
Reports is tables.Shared { name = "report" }

pub fn reports() -> sql.Rows<Reports> { Reports.rows().read_only() }

pub fn reports_for(caller: Crew, captain_id: AccountId?) -> Editable<Reports> {
  check_assigned(caller, captain_id)
  Reports.rows()
}

pub type DrySpells {}
DrySpells is tables.Shared { name = "dry_spell" }

pub fn dry_spells() -> sql.Rows<DrySpells> { DrySpells.rows().read_only() }

pub type Events {}
Events is tables.Shared { name = "event" }

// package.stet lets only api/reports.stet call these two.
pub fn dry_spells_for_reports() -> Editable<DrySpells> { DrySpells.rows() }
pub fn events_for_reports() -> Editable<Events> { Events.rows() }

// Each station's last report and dry spells from before its events were kept.
pub type InheritedReports {}
InheritedReports is tables.Shared { name = "inherited_report" }

pub type InheritedSpells {}
InheritedSpells is tables.Shared { name = "inherited_dry_spell" }

pub fn inherited_reports() -> sql.Rows<InheritedReports> { InheritedReports.rows().read_only() }
pub fn inherited_spells() -> sql.Rows<InheritedSpells> { InheritedSpells.rows().read_only() }

pub type Markers {}
Markers is tables.Shared { name = "marker" }

pub fn markers() -> sql.Rows<Markers> { Markers.rows().read_only() }
pub fn markers_for(_: Chief) -> Editable<Markers> { Markers.rows() }

pub type Counts {}
Counts is tables.Shared { name = "runner_count" }

pub fn counts() -> sql.Rows<Counts> { Counts.rows().read_only() }

// Timing staff may count at any marker.
pub fn counts_for(caller: Crew) -> Editable<Counts> {
  claim succeeds == (caller.role == Int(Role.timer) or caller.role == Int(Role.chief))

  if caller.role != Int(Role.timer) and caller.role != Int(Role.chief) { fail error.forbidden() }
  Counts.rows()
}

pub type Roads {}
Roads is tables.Shared { name = "road" }

pub fn roads() -> sql.Rows<Roads> { Roads.rows().read_only() }
pub fn roads_for(_: Chief) -> Editable<Roads> { Roads.rows() }

pub type Crossings {}
Crossings is tables.Shared { name = "crossing" }

pub fn crossings() -> sql.Rows<Crossings> { Crossings.rows().read_only() }
pub fn crossings_for(_: Chief) -> Editable<Crossings> { Crossings.rows() }

pub type Closures {}
Closures is tables.Shared { name = "closure" }

pub fn closures() -> sql.Rows<Closures> { Closures.rows().read_only() }
pub fn closures_for(_: Chief) -> Editable<Closures> { Closures.rows() }

pub type Vans {}
Vans is tables.Shared { name = "van" }

pub fn vans() -> sql.Rows<Vans> { Vans.rows().read_only() }
pub fn vans_for(_: Chief) -> Editable<Vans> { Vans.rows() }

pub fn vans_for_driver(caller: Crew, driver_id: AccountId?) -> Editable<Vans> {
  check_assigned(caller, driver_id)
  Vans.rows()
}

pub type Moves {}

Moves is tables.Shared {
  name = "move"
  fixed = ["van_id", "from_station_id", "cases"]
}

pub fn moves() -> sql.Rows<Moves> { Moves.rows().read_only() }
pub fn moves_under_way() -> sql.Rows<Moves> { moves().where("state in ('ordered', 'loaded')") }

// package.stet lets only api/moves.stet call these two.
pub fn moves_for(_: Chief) -> Editable<Moves> { Moves.rows() }

pub fn moves_for_driver(caller: Crew, driver_id: AccountId?) -> Editable<Moves> {
  check_assigned(caller, driver_id)
  Moves.rows()
}
