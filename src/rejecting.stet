// The route by which a manager rejects a labeler's reports in a picture, so that others label those
// tiles again.
import error
import json { Json }
import server/http { Request, Response }
import server/verbs { Verbs }
import ./access { Manager }
import ./accounts
import ./grading { Grade }
import ./mistakes
import ./pictures
import ./queue { Job }
import ./spots { Spot }
import ./standing { Ruling }
import ./state { database, Picture, State }

pub fn add_routes(edit router: http.Router<Text>) {
  // This removes every spot of a picture, and there may be 100,000.
  router.with(http.Options { cpu: 10s }, group => group.write("POST /pictures/:id/reject", reject))
}

data Rejection is Json { labeler: Text }

fn reject(caller: Manager, request: Request, id: Str, rejection: Rejection) -> Response {
  _ = accounts.find_labeler(rejection.labeler)

  // A large spot takes seconds to grade, so that's done before the change.
  old_grades = database.read(request, state => regrade_old_verdicts(state, id))
  database.write(request, caller, (state, _) => {
    picture = reject_reports(edit state, id, rejection.labeler, old_grades)
    http.json_of(200, pictures.view(state, id, picture))
  })
}

// Earlier versions didn't save a verdict's grades, or the order of a picture's verdicts. This
// grades those as if they had been given in the order of their spots, which is how they're handed
// out.
fn regrade_old_verdicts(state: State, id: Str) -> List<Grade> {
  grid = (state.pictures.get(id) else return []).grid
  var found = List<Spot>(), old_rulings = List<Ruling>()
  for row in state.spots.all().under(id) {
    spot = row.value()
    if spot.outcome is :reviewed(verdict) {
      if verdict.grades is none { old_rulings.push(Ruling(spot, verdict)) }
      found.push(Spot(grid, spot.marks))
    } else {
      found.push(spot)
    }
  }

  if old_rulings.is_empty() { return [] }
  labelers = List.filled_by(grid.tile_count(), tile => state.labelers_of(id, tile))
  standing
    .settle_again(grid, found, old_rulings, tile => labelers[tile])
    .filter(spot => spot.outcome is :reviewed(_))
    .flat_map(spot => spot.grades())
}

// Returns the picture as it is afterward.
pub fn reject_reports(edit state: State, id: Str, labeler: Str, old_grades: [Grade]) -> Picture {
  was = error.found(state.pictures.get(id))
  var rejected = 0
  for tile in 0..was.grid.tile_count() {
    if state.reports.has((id, tile, labeler)) { rejected += 1 }
    clear_place(edit state, id, tile, labeler)
  }

  if rejected == 0 {
    fail error.conflict("that labeler has no report in that picture", code: "nothing_to_reject")
  }

  picture = Picture { ..was, is_matched: false, rejected: was.rejected + [labeler] }
  state.pictures.put(id, picture)
  _ = state.dispute_jobs.remove_range(:under(id))
  spots = state.spots.remove_range(:under(id))
  var grades = spots.flat_map(((_, spot)) => spot.grades())

  // Old verdicts go at a picture's first rejection, which may have come since they were read.
  if was.rejected.is_empty() { grades.extend(old_grades) }
  mistakes.take_back(edit state, grades, labeler)

  // A picture that wasn't matched keeps those that an earlier rejection set aside.
  rulings = spots.filter_map(((_, spot)) => standing.ruling_of(spot))
  if not rulings.is_empty() { state.rulings.insert(id, rulings) }
  mistakes.count_rejected(edit state, labeler, rejected)
  picture
}

// Frees the labeler's place in a tile, if they hold it or have reported it.
fn clear_place(edit state: State, id: Str, tile: Int, labeler: Str) {
  has_reported = state.reports.has((id, tile, labeler))
  if has_reported { state.reports.remove((id, tile, labeler)) }
  is_queued = state.tile_jobs.update((id, tile), job => job.forget(labeler))
  if has_reported and not is_queued {
    [other] = state.labelers_of(id, tile) else panic("a finished tile has two reports")
    state.tile_jobs.insert((id, tile), Job.half_done(other))
  }
}
