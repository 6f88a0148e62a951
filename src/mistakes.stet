// Keeps each labeler's tally, and shows it to the team. A spot is counted in the change that
// settles it, and taken back in the one that removes it.
import json { Json }
import server/http { Request }
import server/verbs { Verbs }
import ./access { Manager }
import ./accounts
import ./grading { Grade, Mistake, Tally }
import ./state { database, State }

pub fn add_routes(edit router: http.Router<Text>) { router.read("GET /workers/:id/mistakes", show) }

fn tally_of(state: State, labeler: Str) -> Tally { state.tallies.get(labeler) else Tally {} }

pub fn count_tile(edit state: State, labeler: Str) {
  var tally = tally_of(state, labeler)
  tally.tiles += 1
  state.tallies.put(labeler, tally)
}

pub fn count_rejected(edit state: State, labeler: Str, tiles: Int) {
  var tally = tally_of(state, labeler)
  tally.rejected_tiles += tiles
  state.tallies.put(labeler, tally)
}

pub fn count(edit state: State, grades: [Grade]) {
  for labeler, theirs in grades.group_by(grade => grade.labeler) {
    var tally = tally_of(state, labeler)
    for grade in theirs { tally.add(grade.mistake) }
    state.tallies.put(labeler, tally)
  }
}

// Takes grades back from everyone but the labeler who is being rejected, whose grades are the
// manager's evidence.
pub fn take_back(edit state: State, grades: [Grade], rejected: Str) {
  for labeler, theirs in grades.group_by(grade => grade.labeler) {
    if labeler == rejected { continue }
    var tally = tally_of(state, labeler)
    tally.take_back(theirs)
    state.tallies.put(labeler, tally)
  }
}

data MistakeView { kind: Mistake, count: Int }

data TallyView is Json {
  name: Text,
  tiles: Int,
  rejected_tiles: Int,
  good_boxes: Int,
  mistakes: List<MistakeView>,
}

fn show(_: Manager, request: Request, id: Str) -> TallyView {
  member = accounts.find_labeler(id)
  tally = database.read(request, state => tally_of(state, id))
  mistakes = tally.typical().map(((kind, times)) => MistakeView { kind, count: times })
  TallyView {
    name: member.name,
    tiles: tally.tiles,
    rejected_tiles: tally.rejected_tiles,
    good_boxes: tally.good,
    mistakes,
  }
}
