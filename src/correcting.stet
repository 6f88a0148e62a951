// The route by which a manager corrects a picture's URL or size.
import error
import server/http { Request, Response }
import server/verbs { Verbs }
import ./access { Manager }
import ./matcher
import ./pictures { NewPicture }
import ./queue { Job }
import ./state { database, Picture, State }
import ./tiling { Grid }

pub fn add_routes(edit router: http.Router<Text>) { router.write("PATCH /pictures/:id", correct) }

fn correct(caller: Manager, request: Request, id: Str, patch: http.Patch<NewPicture>) -> Response {
  // The other fields are read in the change, so that two corrections at once both count.
  database.write(request, caller, (state, tx) => {
    was = error.found(state.pictures.get(id))
    Grid { width, height, tile_size, overlap } = was.grid
    values = patch.applied_to(NewPicture { url: was.url, width, height, tile_size, overlap })
    picture = Picture { ..was, url: values.url, grid: values.grid() }
    pictures.check_url_is_free(state, id, picture)
    state.pictures.put(id, picture)
    if picture.grid != was.grid {
      replace_tiles(edit state, id, was.grid, picture.grid)

      // Its last unfinished tiles may be gone, and a matching of the old grid saves nothing.
      matcher.start_if_labeled(state, edit tx, id)
    }

    http.json_of(200, pictures.view(state, id, picture))
  })
}

// A tile that both grids have keeps its reports and holds. Any other starts afresh or goes, since
// a labeler's boxes are of the region that they were sent to.
fn replace_tiles(edit state: State, id: Str, was: Grid, grid: Grid) {
  if grid.tile_count() > was.tile_count() and state.tile_jobs.count_under(id) == 0 {
    fail already_labeled("every tile of that picture has been labeled, so none can be added")
  }

  for tile in 0..max(was.tile_count(), grid.tile_count()) {
    if was.shares_tile(grid, tile) { continue }
    if state.reports.count_under((id, tile)) > 0 {
      fail already_labeled("tile {tile} has a report, so its region can't change")
    }

    if tile < grid.tile_count() {
      state.tile_jobs.put((id, tile), Job(pictures.labelers_per_tile))
    } else {
      state.tile_jobs.remove((id, tile))
    }
  }
}

fn already_labeled(why: error.Sentence) -> error.Error {
  error.conflict(why, code: "already_labeled")
}
