// How much one race may hold. A plan reads all of it, so these bound the work of a request.
import error
import sql
import server/db { Tx }
import server/row

pub const stations = 100
pub const depots = 10
pub const vans = 50
pub const markers = 100
pub const counts_per_marker = 1_000
pub const roads = 2_000
pub const crossings = 2_000
pub const closures = 2_000

// Fails with 409 unless the count is under the quota.
pub fn check_under(edit tx: Tx, count: sql.Statement<Int>, quota: Int) {
  if row.required(tx.one<Int>(count)) >= quota {
    fail error.conflict("there are already as many of these as are allowed", code: "over_quota")
  }
}
