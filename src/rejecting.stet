// The route by which a manager rejects a labeler's reports in a picture, so that others label those
// tiles again.
import error
import json { Json }
import server/http { Request, Response }
import server/verbs { Verbs }
import ./access { Manager }
import ./accounts
import ./grading { Grade }
import ./labeling { holds }
import ./mistakes
import ./pictures
import ./queue { Job, JobKey }
import ./spots { Spot }
import ./standing { SetAside }
import ./state { database, Picture, State, is_rejected }

pub fn add_routes(edit router: http.Router<Text>) {
  // This removes every spot of a picture, and there may be 100,000.
  router.with(http.Options { cpu: 10s }, group => group.write("POST /pictures/:id/reject", reject))
}

data Rejection is Json { labeler: Text }

fn reject(caller: Manager, request: Request, id: Str, rejection: Rejection) -> Response {
  _ = accounts.find_labeler(rejection.labeler)

  // A large spot takes seconds to grade, so that's done before the change.
  old_grades = database.read(request, state => regrade_old_verdicts(state, id))
  database.write(request, caller, (state, _) => {
    picture = reject_reports(edit state, id, rejection.labeler, old_grades)
    http.json_of(200, pictures.view(state, id, picture))
  })
}

// Earlier versions didn't save a verdict's grades, or the order of a picture's verdicts. This
// grades those as if they had been given in the order of their spots, which is how they're handed
// out. Each still has its spot and its picture's size, so there's no question of whether it stands.
pub fn regrade_old_verdicts(state: State, id: Str) -> List<Grade> {
  grid = (state.pictures.get(id) else return []).grid
  if not state.spots.all().under(id).any(row => has_old_verdict(row.value())) { return [] }
  var found = List<Spot>(), old_verdicts = List<SetAside?>()
  for row in state.spots.all().under(id) {
    spot = row.value()
    old_verdicts.push(if has_old_verdict(spot) { SetAside.of(spot) } else { none })
    found.push(if spot.outcome is :reviewed(_) { Spot(grid, spot.marks) } else { spot })
  }

  labelers = List.filled_by(grid.tile_count(), tile => state.labelers_of(id, tile))
  standing
    .give_in_order(grid, found, old_verdicts, tile => labelers[tile])
    .filter(spot => spot.outcome is :reviewed(_))
    .flat_map(spot => spot.grades())
}

fn has_old_verdict(spot: Spot) -> Bool {
  spot.outcome is :reviewed(verdict) and verdict.grades is none
}

// Returns the picture as it is afterward.
pub fn reject_reports(edit state: State, id: Str, labeler: Str, old_grades: [Grade]) -> Picture {
  // It's refused just if the labeler has no report in the picture.
  claim succeeds == any tile: Int {
    (old state).has_tile(id, tile) and (old state).has_report(id, tile, labeler)
  }

  // Their reports and holds in this picture go, and all the others stay.
  claim if succeeds and (old state).is_valid() {
    every other: Text, tile: Int, who: Text {
      if other == id and who == labeler {
        not state.has_report(id, tile, who) and not holds(state, (id, tile), who)
      } else {
        state.reports.row((other, tile, who)) == (old state).reports.row((other, tile, who))
          and holds(state, (other, tile), who) == holds(old state, (other, tile), who)
      }
    }
  }

  claim if succeeds { is_rejected(state.pictures, id, labeler) }
  claim if succeeds and (old state).is_valid() { state.tile_jobs_are_valid() }
  claim if succeeds and (old state).is_valid() { state.no_tile_is_skipped() }
  claim if succeeds and (old state).is_valid() { state.disputes_are_valid() }
  claim if succeeds and (old state).is_valid() { state.no_box_is_lost() }
  claim if succeeds and (old state).is_valid() { state.no_rejected_labeler_holds_a_tile() }
  claim if succeeds and (old state).is_valid() { state.tile_jobs.count_in(:under(id)) > 0 }

  was = error.found(state.pictures.get(id))
  rejected = clear_places(edit state, id, was.grid.tile_count(), labeler)
  if rejected == 0 {
    fail error.conflict("that labeler has no report in that picture", code: "nothing_to_reject")
  }

  picture = Picture { ..was, is_matched: false, rejected: was.rejected + [labeler] }
  state.pictures.put(id, picture)
  _ = state.dispute_jobs.remove_range(:under(id))
  spots = state.spots.remove_range(:under(id))
  var grades = spots.flat_map(((_, spot)) => spot.grades())

  // Old verdicts go at a picture's first rejection, which may have come since they were read.
  if was.rejected.is_empty() { grades.extend(old_grades) }
  mistakes.take_back(edit state, grades, labeler)

  // A picture that wasn't matched keeps those that an earlier rejection set aside.
  verdicts = spots.filter_map(((_, spot)) => SetAside.of(spot))
  if not verdicts.is_empty() { state.set_aside.insert(id, verdicts) }
  mistakes.count_rejected(edit state, labeler, rejected)
  picture
}

// Returns how many reports it removed.
fn clear_places(edit state: State, id: Str, tiles: Size, labeler: Str) -> Size {
  claim (result > 0) == any tile in 0..tiles { (old state).has_report(id, tile, labeler) }
  claim if result > 0 { state.tile_jobs.count_in(:under(id)) > 0 }
  claim every other: Text, tile: Int {
    if other == id and 0 <= tile < tiles {
      is_cleared(old state, state, (id, tile), labeler)
    } else {
      is_untouched(old state, state, (other, tile))
    }
  }

  var removed = 0
  for tile in 0..tiles {
    invariant (removed > 0) == any done in 0..tile { (old state).has_report(id, done, labeler) }
    invariant every other: Text, number: Int {
      if other == id and 0 <= number < tile {
        is_cleared(old state, state, (id, number), labeler)
      } else {
        is_untouched(old state, state, (other, number))
      }
    }

    if clear_place(edit state, id, tile, labeler) { removed += 1 }
  }

  removed
}

// Frees the labeler's place in a tile, if they hold it or have reported it. Returns whether they
// had reported it.
fn clear_place(edit state: State, id: Str, tile: Int, labeler: Str) -> Bool {
  claim result == (old state).has_report(id, tile, labeler)
  claim is_cleared(old state, state, (id, tile), labeler)
  claim every key: JobKey {
    if key != (id, tile) { is_untouched(old state, state, key) }
  }

  has_reported = state.reports.has((id, tile, labeler))
  if has_reported { state.reports.remove((id, tile, labeler)) }
  is_queued = state.tile_jobs.update((id, tile), job => job.forget(labeler))
  if has_reported and not is_queued {
    [other] = state.labelers_of(id, tile) else panic("a finished tile has two reports")
    state.tile_jobs.insert((id, tile), Job.half_done(other))
  }

  has_reported
}

spec fn is_untouched(before: State, after: State, key: JobKey) -> Bool {
  identical(after.tile_jobs.row(key), before.tile_jobs.row(key)) and every who: Text {
    identical(after.reports.row((key.0, key.1, who)), before.reports.row((key.0, key.1, who)))
  }
}

// The tile has lost just this labeler's report and hold, and is queued if it needs another.
spec fn is_cleared(before: State, after: State, key: JobKey, labeler: Str) -> Bool {
  (id, tile) = key
  not after.has_report(id, tile, labeler)
    and (every who: Text {
      if who != labeler {
        identical(after.reports.row((id, tile, who)), before.reports.row((id, tile, who)))
      }
    })
    and match (before.tile_jobs.row(key), after.tile_jobs.row(key)) {
      (some(was), some(job)) => job.is_without(was, labeler)
      (none, some(job)) => job.places == 2
        and job.done_by.size == 1
        and job.holds.is_empty()
        and every who: Text { job.done_by.has(who) == after.has_report(id, tile, who) }
      (was, none) => was is none and not before.has_report(id, tile, labeler)
    }
}
