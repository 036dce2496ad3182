// The chief describes the race. A database holds just one.
import error
import server/db { Tx }
import server/http
import server/verbs { Verbs }
import ../access { Chief, Crew }
import ../core/race { Race }

pub fn add_routes(edit router: http.Router<Text>) {
  router.query("GET /race", show_race)
  router.change("PUT /race", replace_race)
}

fn find(edit tx: Tx) -> Race? { tx.one<Race>("select * from {access.races()}") }

pub fn current(edit tx: Tx) -> Race {
  find(edit tx) else fail error.conflict("the race hasn't been set up yet", code: "no_race")
}

fn show_race(_: Crew, edit tx: Tx) -> Race { error.found(find(edit tx)) }

fn replace_race(chief: Chief, edit tx: Tx, new: Race) {
  if tx.one<Int>("select id from {access.counts()} where passed > {new.runners} limit 1")
      is not none {
    fail error.conflict("more runners than that have been counted", code: "too_few_runners")
  }

  tx.execute("delete from {access.races_for(chief)} where id = 1")
  tx.insert(access.races_for(chief), new)
}
