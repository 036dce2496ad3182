// The chief's plan. Reading it orders nothing.
import json { Json }
import server/db
import server/http
import server/verbs { Verbs }
import ../access { Chief }
import ../core/dispatch { Board, Progress }
import ../core/planner { Suggestion, Unmet }
import ./moves

pub fn add_routes(edit router: http.Router<Text>) { router.read("GET /plan", show_plan) }

data PlanView is Json {
  at: Moment,
  moves: List<Suggestion>,
  late_moves: List<Suggestion>,
  unmet: List<Unmet>,
  under_way: List<Progress>,
}

fn show_plan(_: Chief, request: http.Request) -> PlanView {
  facts = db.snapshot(tx => moves.load_facts(edit tx))
  request.compute(() => {
    board = Board(facts)
    made = planner.plan(board)
    PlanView {
      at: facts.now,
      moves: made.moves,
      late_moves: made.late_moves,
      unmet: made.unmet,
      under_way: facts.moves.map(job => board.progress(job)),
    }
  })
}
