// The route by which a manager rejects a labeler's reports in a picture, so that others label those
// tiles again.
import error
import json { Json }
import server/http { Request, Response }
import server/verbs { Verbs }
import ./access { Manager }
import ./accounts
import ./mistakes
import ./pictures
import ./queue { Job }
import ./standing
import ./state { database, Picture, State }

pub fn add_routes(edit router: http.Router<Text>) {
  // This removes every spot of a picture, and there may be 100,000.
  router.with(http.Options { cpu: 10s }, group => group.write("POST /pictures/:id/reject", reject))
}

data Rejection is Json { labeler: Text }

fn reject(caller: Manager, request: Request, id: Str, rejection: Rejection) -> Response {
  _ = accounts.find_labeler(rejection.labeler)
  database.write(request, caller, (state, _) => {
    picture = reject_reports(edit state, id, rejection.labeler)
    http.json_of(200, pictures.view(state, id, picture))
  })
}

// Returns the picture as it is afterward.
pub fn reject_reports(edit state: State, id: Str, labeler: Str) -> Picture {
  was = error.found(state.pictures.get(id))
  var rejected = 0
  for tile in 0..was.grid.tile_count() {
    if state.reports.has((id, tile, labeler)) { rejected += 1 }
    clear_place(edit state, id, tile, labeler)
  }

  if rejected == 0 {
    fail error.conflict("that labeler has no report in that picture", code: "nothing_to_reject")
  }

  picture = Picture { ..was, is_matched: false, rejected: was.rejected + [labeler] }
  state.pictures.put(id, picture)
  _ = state.dispute_jobs.remove_range(:under(id))
  spots = state.spots.remove_range(:under(id))
  mistakes.take_back(edit state, spots.flat_map(((_, spot)) => spot.grades()), labeler)

  // A picture that wasn't matched keeps those that an earlier rejection set aside.
  rulings = spots.filter_map(((_, spot)) => standing.ruling_of(spot))
  if not rulings.is_empty() { state.rulings.insert(id, rulings) }
  mistakes.count_rejected(edit state, labeler, rejected)
  picture
}

// Frees the labeler's place in a tile, if they hold it or have reported it.
fn clear_place(edit state: State, id: Str, tile: Int, labeler: Str) {
  has_reported = state.reports.has((id, tile, labeler))
  if has_reported { state.reports.remove((id, tile, labeler)) }
  is_queued = state.tile_jobs.update((id, tile), job => job.forget(labeler))
  if has_reported and not is_queued {
    [other] =
      state.reports.all().under((id, tile)).keys() else panic("a finished tile has two reports")
    state.tile_jobs.insert((id, tile), Job.half_done(other.2))
  }
}
