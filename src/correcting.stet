// The route by which a manager corrects a picture's URL or size.
import error
import server/http { Request, Response }
import server/verbs { Verbs }
import ./access { Manager }
import ./matcher
import ./pictures { AllowedGrid, NewPicture }
import ./queue { Job, labelers_per_tile }
import ./state { database, Picture, PictureUrl, State, is_matched, no_tile_moves_under_a_labeler }
import ./tiling { Grid }

pub fn add_routes(edit router: http.Router<Text>) { router.write("PATCH /pictures/:id", correct) }

fn correct(caller: Manager, request: Request, id: Str, patch: http.Patch<NewPicture>) -> Response {
  // The other fields are read in the change, so that two corrections at once both count.
  database.write(request, caller, (state, tx) => {
    was = error.found(state.pictures.get(id))
    Grid { width, height, tile_size, overlap } = was.grid
    values = patch.applied_to(NewPicture { url: was.url, width, height, tile_size, overlap })
    picture = save(edit state, id, values.url, values.grid())

    // Its last unfinished tiles may be gone, and a matching of the old grid saves nothing.
    if picture.grid != was.grid { matcher.start_if_labeled(state, edit tx, id) }
    http.json_of(200, pictures.view(state, id, picture))
  })
}

// Returns the picture as it is afterward.
fn save(edit state: State, id: Str, url: PictureUrl, grid: AllowedGrid) -> Picture {
  // Nothing else about the picture changes, and nor does any other picture.
  claim if succeeds {
    (old state).pictures.row(id) is some(was)
      and result == Picture { ..was, url, grid }
      and state.pictures.row(id) == some(result)
      and state.pictures.differs_only_at(old state.pictures, id)
  }

  // A new URL alone is refused just if it's taken, and takes no job from whoever holds it.
  claim if (old state).pictures.row(id) is some(was) and was.grid == grid {
    fails == (old state).pictures.has_conflict(id, Picture { ..was, url })
      and identical(state.tile_jobs, old state.tile_jobs)
  }

  claim identical(state.dispute_jobs, old state.dispute_jobs)
  claim if succeeds and (old state).is_valid() { no_tile_moves_under_a_labeler(old state, state) }
  claim if succeeds and (old state).is_valid() { state.tile_jobs_are_valid() }
  claim if succeeds and (old state).is_valid() { state.no_tile_is_skipped() }
  claim if succeeds and (old state).is_valid() { state.no_paused_job_is_held() }
  claim if succeeds and (old state).is_valid() { state.no_rejected_labeler_holds_a_tile() }
  claim if succeeds and (old state).is_valid() { state.pictures_could_be_added() }

  was = error.found(state.pictures.get(id))
  picture = Picture { ..was, url, grid }
  pictures.check_url_is_free(state, id, picture)
  if grid != was.grid { replace_tiles(edit state, id, was.grid, grid) }
  state.pictures.put(id, picture)
  picture
}

// A tile that both grids have keeps its reports and holds. Any other starts afresh or goes, since
// a labeler's boxes are of the region that they were sent to.
fn replace_tiles(edit state: State, id: Str, was: Grid, grid: Grid) {
  // It's refused just if a reported tile wouldn't stay, or a labeled picture would get another.
  claim fails
    == ((grid.tile_count() > was.tile_count() and (old state).tile_jobs.count_in(:under(id)) == 0)
      or any tile in 0..max(was.tile_count(), grid.tile_count()) {
        not was.shares_tile(grid, tile) and state.reports.count_in(:under((id, tile))) > 0
      })

  // The tiles that don't stay start afresh, and every other job is as it was.
  claim if succeeds {
    every other: Text, tile: Int {
      if other == id
          and 0 <= tile < max(was.tile_count(), grid.tile_count())
          and not was.shares_tile(grid, tile) {
        is_fresh(state, id, tile, grid)
      } else {
        identical(state.tile_jobs.row((other, tile)), (old state).tile_jobs.row((other, tile)))
      }
    }
  }

  // A matched picture gets no job.
  claim if succeeds
      and (old state).is_valid()
      and is_matched(state.pictures, id)
      and state.pictures.row(id)?.grid == some(was) {
    every tile: Int { state.tile_jobs.row((id, tile)) is none }
  }

  if grid.tile_count() > was.tile_count() and state.tile_jobs.count_under(id) == 0 {
    fail already_labeled("every tile of that picture has been labeled, so none can be added")
  }

  for tile in 0..max(was.tile_count(), grid.tile_count()) {
    invariant every other: Text, number: Int {
      if other == id and 0 <= number < tile and not was.shares_tile(grid, number) {
        is_fresh(state, id, number, grid)
      } else {
        identical(state.tile_jobs.row((other, number)), (old state).tile_jobs.row((other, number)))
      }
    }

    if was.shares_tile(grid, tile) { continue }
    if state.reports.count_under((id, tile)) > 0 {
      fail already_labeled("tile {tile} has a report, so its region can't change")
    }

    if tile < grid.tile_count() {
      state.tile_jobs.put((id, tile), Job(labelers_per_tile))
    } else {
      state.tile_jobs.remove((id, tile))
    }
  }
}

// Nobody has reported the tile or holds it, and it's queued just if the grid has it.
spec fn is_fresh(state: State, id: Str, tile: Int, grid: Grid) -> Bool {
  (every labeler: Text { not state.has_report(id, tile, labeler) })
    and match state.tile_jobs.row((id, tile)) {
      some(job) => tile < grid.tile_count()
        and job.places == 2
        and job.done_by.is_empty()
        and job.holds.is_empty()
      none => tile >= grid.tile_count()
    }
}

fn already_labeled(why: error.Sentence) -> error.Error {
  error.conflict(why, code: "already_labeled")
}
