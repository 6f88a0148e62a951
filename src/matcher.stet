// Matches a picture once its last tile is reported. That's a saved job, and not part of the
// report's change, since a crowded picture would hold up every other writer.
import cores
import error
import tasks
import server/http
import server/jobs
import server/saved_state { Tx }
import server/store
import ./matching { Drawing, Pair }
import ./mistakes
import ./queue { Job }
import ./spots { Spot }
import ./state { database, State }
import ./tiling { Grid }

data Matches {}  // Each job holds a picture's id.

Matches is jobs.Queue { name = "matches" }

pub fn add_routes(edit router: http.Router<Text>) {
  // The most crowded picture that the limits allow takes a few seconds. Nothing else could
  // finish a picture whose job was given up.
  options = jobs.Options {
    max_concurrent: 2,
    give_up: :not_ever,
    limits: tasks.Limits { cpu: :total(60s) },
  }

  router.background(() => Matches {}.run(database, :exact, find_spots, save, options))
}

pub fn start_if_labeled(state: State, edit tx: Tx, id: Str) {
  if state.tile_jobs.count_under(id) == 0 { Matches {}.add(edit tx, id, id) }
}

fn find_spots(job: jobs.Job<Text>) -> List<Spot> {
  (grid, tiles) = store.read_state(database.state(), state => reports_of(state, job.value))
  cores.compute(() => matching.match_picture(grid, tiles))
    else fail error.unavailable("matching was interrupted")
}

fn reports_of(state: State, id: Str) -> (Grid, List<Pair>) {
  picture = state.pictures.get(id) else panic("a labeled picture isn't removed")
  tiles = List.filled_by(picture.grid.tile_count(), tile => {
    drawings = state.reports.all()
      .under((id, tile))
      .map(row => Drawing { labeler: row.key().2, rects: row.value().rects })
    [a, b] = drawings else panic("a finished tile has two reports")
    Pair(a, b)
  })

  (picture.grid, tiles)
}

fn save(edit state: State, edit _tx: Tx, id: Text, found: List<Spot>) {
  _ = state.pictures.update(id, picture => { picture.is_matched = true })
  mistakes.count_agreed(edit state, found)
  for number, spot in found {
    state.spots.insert((id, number), spot)
    if spot.outcome is :disputed(_) { state.dispute_jobs.insert((id, number), Job(1)) }
  }
}
