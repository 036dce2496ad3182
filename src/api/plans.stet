// The chief's plan. Reading it orders nothing.
import json { Json }
import server/db
import server/http
import server/verbs { Verbs }
import ../access { Chief }
import ../core/dispatch { Board, Facts, Progress }
import ../core/planner { Suggestion, Sweep, Unmet }
import ../core/units { Cases }
import ./facts { load_facts }

pub fn add_routes(edit router: http.Router<Text>) { router.read("GET /plan", show_plan) }

data PlanView is Json {
  at: Moment,
  moves: List<Suggestion>,
  late_moves: List<Suggestion>,
  sweeps: List<Sweep>,
  unmet: List<Unmet>,
  under_way: List<Progress>,
}

data Loads is http.Query { extra_cases: Cases = 0 }

fn show_plan(_: Chief, request: http.Request, loads: Loads) -> PlanView {
  facts = db.snapshot(tx => load_facts(edit tx))
  request.compute(() => view_of(facts, loads.extra_cases))
}

fn view_of(facts: Facts, extra_cases: Cases) -> PlanView {
  // The chief sees the plan that its claims are about, and no late move among the timely ones.
  spec planned = planner.plan(Board(facts), extra_cases)
  claim result.moves == planned.moves and result.late_moves == planned.late_moves
  claim result.sweeps == planned.sweeps and result.unmet == planned.unmet
  claim result.under_way.size == facts.moves.size
  claim every at, job in facts.moves { result.under_way[at] == Board(facts).progress(job) }

  board = Board(facts)
  made = planner.plan(board, extra_cases)
  PlanView {
    at: facts.now,
    moves: made.moves,
    late_moves: made.late_moves,
    sweeps: made.sweeps,
    unmet: made.unmet,
    under_way: facts.moves.map(job => board.progress(job)),
  }
}
