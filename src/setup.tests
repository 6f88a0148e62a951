// Takes one picture, "a", through its stages with no server, by the functions that the routes and
// the matching job call. Unit tests get their setup here, and not from each other.
import server/saved_state
import ./geometry { Box, Rect }
import ./helpers { two_tiles }
import ./labeling
import ./matcher
import ./matching { Matching }
import ./queue { Job, JobKey, labelers_per_tile }
import ./rejecting
import ./reviewing
import ./standing { NewSpots }
import ./state { Picture, State }
import ./tiling { Grid }

const now = Moment.epoch()

// `draw` gives the boxes that Ann, and then Bo, reports for each tile's region.
pub fn matched_picture(grid: Grid, draw: fn(Str, Rect) -> List<Box>) -> State {
  var state = State {}
  state.pictures.insert("a", Picture { url: "a", grid })
  for tile in 0..grid.tile_count() {
    state.tile_jobs.insert(("a", tile), Job(labelers_per_tile))
    for labeler in ["ann", "bo"] { label(edit state, labeler, draw(labeler, grid.tile(tile))) }
  }

  match_now(edit state)
  state
}

// A matched picture of one tile.
pub fn matched_tile(ann: [Box], bo: [Box]) -> State {
  matched_picture(Grid { ..two_tiles, width: 500 }, (labeler, _) => {
    if labeler == "ann" { copy ann } else { copy bo }
  })
}

// Claims the next tile, and reports these boxes.
pub fn label(edit state: State, labeler: Str, boxes: [Box]) {
  (id, tile) = queue.claim_next(edit state.tile_jobs, state.pictures, labeler, now)
    else panic("there's a tile")
  _ = labeling.accept_report(edit state, labeler, id, tile, boxes, none)
}

// These are the two halves of the matching job.
pub fn find_spots(state: State) -> NewSpots {
  (grid, tiles) = matcher.reports_of(state, "a")
  NewSpots(Matching(grid, tiles), state.set_aside_in("a"))
}

pub fn save_spots(edit state: State, found: NewSpots) {
  var tx = saved_state.fake_tx("", now)
  matcher.save_if_current(edit state, edit tx, "a", found)
}

pub fn match_now(edit state: State) { save_spots(edit state, find_spots(state)) }

// Has Rex hold this dispute.
pub fn hold_dispute(edit state: State, number: Int) -> JobKey {
  expect state.dispute_jobs.update(("a", number), job => { expect job.claim("rex", now) })
  ("a", number)
}

// Rex draws these apples in a dispute. Returns false, and changes nothing, if one of them has been
// agreed already.
pub fn give_verdict(edit state: State, number: Int, apples: [Box]) -> Bool {
  var next = copy state
  key = hold_dispute(edit next, number)
  draft = reviewing.draft_verdict(next, key, "rex", apples)
  reviewing.save_verdict(edit next, key, "rex", none, :ready(draft)) catch refusal {
    expect refusal.code == "already_agreed"
    return false
  }

  state = next
  true
}

pub fn reject_labeler(edit state: State, labeler: Str, id: Str = "a") {
  old_grades = rejecting.regrade_old_verdicts(state, id)
  _ = rejecting.reject_reports(edit state, id, labeler, old_grades) catch _ {
    panic("they have a report")
  }
}
