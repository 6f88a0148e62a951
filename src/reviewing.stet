// The routes by which reviewers claim disputes and settle them. Every box here is in the whole
// picture's pixels, since an apple may reach past anything that the labelers drew.
import error
import json { Json }
import server/http { Request, Response }
import server/verbs { Verbs }
import ./access { Reviewer }
import ./agreement { Reason }
import ./geometry { Box, Rect, hull }
import ./mistakes
import ./queue { JobKey }
import ./spots { Spot }
import ./state { database, State }

pub fn add_routes(edit router: http.Router<Text>) {
  router.write("POST /disputes/claim", claim_dispute)
  router.write("DELETE /disputes/claim", release_dispute)
  router.write("POST /pictures/:id/disputes/:dispute/verdict", settle)
}

// How many pixels a reviewer is shown around the disputed boxes.
const margin = 32

// What one labeler drew in one tile. It has no name, so that the reviewer judges only the boxes.
data DrawingView { tile: Box, boxes: List<Box> }

data DisputeView is Json {
  picture: Text,
  dispute: Int,
  url: Text,
  region: Box,
  reason: Reason,
  drawings: List<DrawingView>,
  agreed_nearby: List<Box>,
  disputed_nearby: List<Box>,
  held_until: Moment,
}

fn claim_dispute(reviewer: Reviewer, request: Request) -> Response {
  database.write(request, reviewer.caller, (state, tx) => {
    key = queue.claim_next(edit state.dispute_jobs, tx.user_id, tx.now) else return http.empty(204)
    http.json_of(200, dispute_view(state, key, tx.now + queue.lease))
  })
}

fn dispute_view(state: State, key: JobKey, held_until: Moment) -> DisputeView {
  picture = state.pictures.get(key.0) else panic("a job's picture exists")
  spot = state.spots.get(key) else panic("a job's spot exists")
  :disputed(reason) = spot.outcome else panic("a settled spot has no job")
  region = picture.grid.around(hull(spot.marks.map(mark => mark.rect)), margin)
  others = neighbors(state, key, region)
  DisputeView {
    picture: key.0,
    dispute: key.1,
    url: picture.url,
    region: region.to_box(),
    reason,
    drawings: spot.marks.chunks_by(mark => mark.report()).map(marks => DrawingView {
      tile: picture.grid.tile(marks[0].id.tile).to_box(),
      boxes: marks.map(mark => mark.rect.to_box()),
    }),
    agreed_nearby: others.agreed.map(rect => rect.to_box()),
    disputed_nearby: others.disputed.map(rect => rect.to_box()),
    held_until,
  }
}

data Neighbors { agreed: List<Rect> = [], disputed: List<Rect> = [] }

// The boxes of the picture's other spots that reach into the region.
fn neighbors(state: State, key: JobKey, region: Rect) -> Neighbors {
  var found = Neighbors {}
  for row in state.spots.all().under(key.0) {
    if row.key() == key { continue }
    spot = row.value()
    match spot.outcome {
      :agreed(rect) => found.agreed.push(rect)
      :reviewed(verdict) => found.agreed.extend(verdict.rects)
      :disputed(_) => for mark in spot.marks { found.disputed.push(mark.rect) }
    }
  }

  found.agreed.retain(rect => rect.overlaps(region))
  found.disputed.retain(rect => rect.overlaps(region))
  found
}

fn release_dispute(reviewer: Reviewer, request: Request) -> Response {
  database.write(request, reviewer.caller, (state, tx) => {
    queue.release(edit state.dispute_jobs, tx.user_id)
    http.empty(204)
  })
}

const max_boxes_per_verdict = 1_000

data NewVerdict is Json { boxes: List<Box> }
  where boxes.size <= max_boxes_per_verdict, "can have at most 1,000 boxes"

fn settle(
  reviewer: Reviewer,
  request: Request,
  id: Str,
  dispute: Int,
  new: NewVerdict,
) -> Response {
  database.write(request, reviewer.caller, (state, tx) => {
    key: JobKey = (id, dispute)
    grid = error.found(state.pictures.get(id)).grid
    queue.finish(edit state.dispute_jobs, key, tx.user_id)
    var spot = state.spots.get(key) else panic("a job's spot exists")
    rects = grid.picture().place_all(new.boxes)
      else fail error.bad_request("a box sticks out of the picture", code: "outside_picture")

    agreed = neighbors(state, key, grid.picture()).agreed
    check_verdict(spot, rects, agreed)
    mistakes.count_reviewed(edit state, id, grid, spot.marks, rects, agreed)
    spot.review(grid, tx.user_id, rects)
    state.spots.put(key, spot)
    http.empty(204)
  })
}

// Refuses boxes that aren't about this dispute, or that would count an apple twice.
fn check_verdict(spot: Spot, rects: [Rect], agreed: [Rect]) {
  for at, rect in rects {
    if not spot.marks.any(mark => mark.rect.overlaps(rect)) {
      fail error.bad_request("box {at} touches none of the disputed boxes", code: "outside_dispute")
    }

    if rects[..at].any(earlier => is_duplicate(earlier, rect)) {
      fail error.bad_request("box {at} repeats an earlier one", code: "duplicate_box")
    }

    if agreed.any(other => is_duplicate(other, rect)) {
      fail error.conflict("box {at} has been agreed already", code: "already_agreed")
    }
  }
}

// This asks for seven tenths of the union, since apples that hide each other may share half of it.
fn is_duplicate(a: Rect, b: Rect) -> Bool {
  shared = a.shared_area(b)
  10 * shared >= 7 * (a.area() + b.area() - shared)
}
