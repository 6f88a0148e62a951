// Matches a picture once its last tile is reported. That's a saved job, and not part of the
// report's change, since a crowded picture would hold up every other writer.
import cores
import error
import tasks
import server/http
import server/jobs
import server/saved_state { Tx }
import server/store
import ./marks { MarkId }
import ./matching { Drawing, Matching, Pair }
import ./mistakes
import ./queue { Job }
import ./standing { NewSpots }
import ./state { database, State, is_matched }
import ./tiling { Grid }

data Matches {}  // Each job holds a picture's id.

Matches is jobs.Queue { name = "matches" }

pub fn add_routes(edit router: http.Router<Text>) {
  // The most crowded picture that the limits allow takes a few seconds. Nothing else could
  // finish a picture whose job was given up.
  options = jobs.Options {
    max_concurrent: 2,
    give_up: :not_ever,
    limits: tasks.Limits { cpu: :total(60s) },
  }

  router.background(() => Matches {}.run(database, :exact, find_spots, save_if_current, options))
}

pub fn start_if_labeled(state: State, edit tx: Tx, id: Str) {
  if state.tile_jobs.count_under(id) == 0 { Matches {}.add(edit tx, id, id) }
}

// A rejection can overtake a job, which then does nothing. The picture gets another with its last
// report, so it may also have been matched by then, or withdrawn.
fn is_waiting(state: State, id: Str) -> Bool {
  state.pictures.has(id)
    and not is_matched(state.pictures, id)
    and state.tile_jobs.count_under(id) == 0
}

fn find_spots(job: jobs.Job<Text>) -> NewSpots? {
  id = job.value
  ((grid, tiles), earlier) = try store.read_state(database.state(), state => {
    if is_waiting(state, id) { some((reports_of(state, id), state.set_aside_in(id))) } else { none }
  })

  cores.compute(() => NewSpots(Matching(grid, tiles), earlier))
    else fail error.unavailable("matching was interrupted")
}

// Whether the pair is the tile's saved reports, and the tile has no others.
spec fn is_saved(state: State, id: Str, tile: Int, pair: Pair) -> Bool {
  every labeler: Text {
    match state.reports.row((id, tile, labeler)) {
      some(report) => (labeler == pair.first.labeler and report.rects == pair.first.rects)
        or (labeler == pair.second.labeler and report.rects == pair.second.rects)
      none => labeler != pair.first.labeler and labeler != pair.second.labeler
    }
  }
}

pub fn reports_of(state: State, id: Str) -> (Grid, List<Pair>) {
  claim state.pictures.row(id) is some(picture) and picture.grid == result.0
  claim result.1.size == result.0.tile_count()
  claim every tile, pair in result.1 { is_saved(state, id, tile, pair) }

  picture = state.pictures.get(id) else panic("a waiting picture exists")
  var tiles = List<Pair>()
  for tile in 0..picture.grid.tile_count() { tiles.push(pair_of(state, id, tile)) }
  (picture.grid, tiles)
}

fn pair_of(state: State, id: Str, tile: Int) -> Pair {
  claim is_saved(state, id, tile, result)

  [(a, by_a), (b, by_b)] =
    state.reports.all().under((id, tile)).to_list() else panic("a finished tile has two reports")
  Pair(Drawing { labeler: a.2, rects: by_a.rects }, Drawing { labeler: b.2, rects: by_b.rects })
}

// Whether it was made from the picture's grid and all of its saved reports.
pub spec fn is_matching_of(state: State, id: Str, found: Matching) -> Bool {
  state.pictures.row(id)?.grid == some(found.grid)
    and found.tiles.size == found.grid.tile_count()
    and every tile, pair in found.tiles { is_saved(state, id, tile, pair) }
}

// The reports were read before this change, and one may have been rejected since.
pub fn save_if_current(edit state: State, edit _tx: Tx, id: Text, prepared: NewSpots?) {
  new = prepared else return
  if not is_waiting(state, id) { return }
  (grid, tiles) = reports_of(state, id)
  if grid != new.found.grid or tiles != new.found.tiles { return }
  if state.set_aside_in(id) != new.earlier {
    panic("set-aside verdicts change only along with reports")
  }

  save(edit state, id, new)
}

fn save(edit state: State, id: Str, new: NewSpots) {
  spec found = new.found
  proved require is_waiting(state, id) and is_matching_of(state, id, found)

  // The picture's spots are those that matching finds in its saved reports, and no others.
  claim is_matching_of(state, id, found)
  claim if (old state).is_valid() {
    every number: Int { state.spots.row((id, number)) == new.spots.get(number) }
  }

  // No other picture gets a spot.
  claim every other: Text, number: Int {
    if other != id {
      identical(state.spots.row((other, number)), (old state).spots.row((other, number)))
    }
  }

  claim if (old state).is_valid() { state.spots_are_as_drawn() }
  claim if (old state).is_valid() { state.no_box_is_in_two_spots() }
  claim if (old state).is_valid() { state.no_box_is_lost() }

  _ = state.pictures.update(id, picture => { picture.is_matched = true })
  state.set_aside.remove(id)
  mistakes.count(edit state, new.spots.flat_map(spot => spot.grades()))
  for number, spot in new.spots {
    state.spots.insert((id, number), spot)
    if spot.outcome is :disputed(_) { state.dispute_jobs.insert((id, number), Job(1)) }
  }

  // No box is lost: other pictures keep their spots, and matching put each of this one's in a spot.
  prove every other: Text, number: Int, box: MarkId {
    if other != id {
      state.times_in_spot(other, number, box) == (old state).times_in_spot(other, number, box)
    }
  }

  prove every box: MarkId {
    if (old state).is_valid() and state.drawn_box(id, box) is not none {
      any number: Int { state.times_in_spot(id, number, box) > 0 }
    }
  } by {
    prove state.has_report(id, box.tile, box.labeler)
    prove state.has_tile(id, box.tile)
    prove is_saved(state, id, box.tile, found.tiles[box.tile])
    prove matching.was_drawn(found.tiles, box)
    prove new.spots.any(spot => spot.marks.count(mark => mark.id == box) > 0)
    if new.spots.find_where(spot => spot.marks.count(mark => mark.id == box) > 0) is some(number) {
      prove state.times_in_spot(id, number, box) > 0
    }
  }
}
