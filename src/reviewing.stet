// The routes by which reviewers claim disputes and settle them. Every box here is in the whole
// picture's pixels, since an apple may reach past anything that the labelers drew.
import error
import json { Json }
import server/http { Request, Response }
import server/saved_state
import server/verbs { Verbs }
import ./access { Reviewer }
import ./agreement { Reason }
import ./geometry { Box, Rect, hull }
import ./mistakes
import ./neighbors { Neighbors, is_duplicate }
import ./queue { JobKey }
import ./spots { Spot }
import ./state { database, Picture, State }

pub fn add_routes(edit router: http.Router<Text>) {
  router.write("DELETE /disputes/claim", release_dispute)

  // These read every spot of a picture, which at the largest comes near the usual limit.
  router.with(http.Options { cpu: 1s, max_body: 262_144 }, group => {
    group.write("POST /disputes/claim", claim_dispute)
    group.write("POST /pictures/:id/disputes/:dispute/verdict", settle)
  })
}

// How many pixels a reviewer is shown around the disputed boxes.
const margin = 32

fn region_of(picture: Picture, spot: Spot) -> Rect { picture.grid.around(spot.extent(), margin) }

// What one labeler drew in one tile. It has no name, so that the reviewer judges only the boxes.
data DrawingView { tile: Box, boxes: List<Box> }

data DisputeView is Json {
  picture: Text,
  dispute: Int,
  url: Text,
  region: Box,
  reason: Reason,
  drawings: List<DrawingView>,
  agreed_nearby: List<Box>,
  disputed_nearby: List<Box>,
  held_until: Moment,
}

fn claim_dispute(reviewer: Reviewer, request: Request) -> Response {
  reply = database.write(request, reviewer.caller, (state, tx) => {
    key = queue.claim_next(edit state.dispute_jobs, state.pictures, tx.user_id, tx.now)
      else return http.empty(204)
    http.json_of(200, dispute_view(state, key, tx.now + queue.lease))
  })

  if not reply.is_repeat or reply.status != 200 { return reply }
  first = json.decode<FirstReply>(reply.bytes() else panic("a dispute is sent as JSON"))
  database
      .read(request, state => show_again(state, reviewer.caller.id, first))
      .map(view => http.json_of(200, view))
    else reply
}

data FirstReply is Json { picture: Text, dispute: Int, held_until: Moment }

// A claim that repeats an idempotency key gets its first reply, whose boxes may have been rejected
// since. Returns none if they can't have been, and otherwise the dispute as it is now.
fn show_again(state: State, reviewer: Str, first: FirstReply) -> DisputeView? {
  if state.pictures.has(first.picture) and not state.has_rejection(first.picture) { return none }
  key: JobKey = (first.picture, first.dispute)
  job = state.dispute_jobs.get(key) else fail queue.not_held()
  if not job.is_held_by(reviewer) { fail queue.not_held() }
  dispute_view(state, key, first.held_until)
}

fn dispute_view(state: State, key: JobKey, held_until: Moment) -> DisputeView {
  picture = state.pictures.get(key.0) else panic("a job's picture exists")
  spot = state.spots.get(key) else panic("a job's spot exists")
  :disputed(reason) = spot.outcome else panic("a settled spot has no job")
  region = region_of(picture, spot)
  others = neighbors_of(state, key, region)
  DisputeView {
    picture: key.0,
    dispute: key.1,
    url: picture.url,
    region: region.to_box(),
    reason,
    drawings: spot.marks.chunks_by(mark => mark.report()).map(marks => DrawingView {
      tile: picture.grid.tile(marks[0].id.tile).to_box(),
      boxes: marks.map(mark => mark.rect.to_box()),
    }),
    agreed_nearby: others.agreed.map(rect => rect.to_box()),
    disputed_nearby: others.disputed.map(mark => mark.rect.to_box()),
    held_until,
  }
}

// The boxes of the picture's other spots that reach into the region.
fn neighbors_of(state: State, key: JobKey, region: Rect) -> Neighbors {
  var found = Neighbors { region }
  for row in state.spots.all().under(key.0) {
    if row.key() != key { found.add(row.value()) }
  }

  found
}

fn release_dispute(reviewer: Reviewer, request: Request) -> Response {
  database.write(request, reviewer.caller, (state, tx) => {
    queue.release(edit state.dispute_jobs, tx.user_id)
    http.empty(204)
  })
}

const max_boxes_per_verdict = 1_000

// `region` is that of the claim that it answers.
data NewVerdict { boxes: List<Box>, region: Box? = none }
  where boxes.size <= max_boxes_per_verdict, "can have at most 1,000 boxes"

NewVerdict is Json { null_is_none = false }

fn settle(
  reviewer: Reviewer,
  request: Request,
  id: Str,
  dispute: Int,
  new: NewVerdict,
) -> Response {
  // Only the write knows a repeat, so nothing else may refuse one.
  claim if fails { saved_state.Database<State>.write failed }

  key: JobKey = (id, dispute)

  // A large spot takes a second to grade, so that's done before the change.
  prepared: Prepared = database.read(request, state => {
    Prepared.ready(prepare(state, key, reviewer.caller.id, new.boxes))
  }) catch refusal {
    :refused(refusal)
  }

  database.write(request, reviewer.caller, (state, tx) => {
    save_verdict(edit state, key, tx.user_id, new.region, prepared)
    http.empty(204)
  })
}

// A disputed spot stays the same for as long as it has a job, and its picture has no new rejection.
pub fn save_verdict(
  edit state: State,
  key: JobKey,
  reviewer: Str,
  region: Box?,
  prepared: Prepared,
) {
  // A verdict that names a region settles only a dispute that's shown with just that region.
  claim if succeeds and region is some(named) {
    (old state).pictures.row(key.0) is some(picture)
      and (old state).spots.row(key) is some(spot)
      and named == region_of(picture, spot).to_box()
  }

  picture = error.found(state.pictures.get(key.0))
  queue.finish(edit state.dispute_jobs, key, reviewer)
  if region is some(named) {
    spot = state.spots.get(key) else panic("a job's spot exists")
    queue.check_region(named, region_of(picture, spot))
  }

  settlement = match prepared {
    :ready(ready) => ready
    :refused(refusal) => fail refusal
  }

  if settlement.rejected != picture.rejected { fail queue.not_held() }
  check_not_agreed(state, key, settlement.rects)
  replace_spot(edit state, key, settlement.spot)
  mistakes.count(edit state, settlement.spot.grades())
}

// Tests the marks again, since a proof can't tell that the spot was read from the same row.
fn replace_spot(edit state: State, key: JobKey, take settled: Spot) {
  spot = state.spots.get(key) else panic("a job's spot exists")
  if spot.marks != settled.marks { panic("a spot's marks don't change") }
  state.spots.put(key, settled)
}

// `rejected` is the picture's, as it was when the spot was read.
pub type Settlement { rects: List<Rect>, spot: Spot, rejected: List<Text> }
  where spot.outcome is :reviewed(_)

// A refusal waits for the change, which a repeat of an accepted verdict skips.
pub type Prepared = ready(Settlement) | refused(error.Error)

pub fn prepare(state: State, key: JobKey, reviewer: Str, boxes: [Box]) -> Settlement {
  Picture { grid, rejected, .. } = error.found(state.pictures.get(key.0))
  job = state.dispute_jobs.get(key) else fail queue.not_held()
  if not job.is_held_by(reviewer) { fail queue.not_held() }
  var spot = state.spots.get(key) else panic("a job's spot exists")
  rects = grid.picture().place_all(boxes)
    else fail error.bad_request("a box sticks out of the picture", code: "outside_picture")

  for at, rect in rects {
    if not spot.marks.any(mark => mark.rect.overlaps(rect)) {
      fail error.bad_request("box {at} touches none of the disputed boxes", code: "outside_dispute")
    }

    if rects[..at].any(earlier => is_duplicate(earlier, rect)) {
      fail error.bad_request("box {at} repeats an earlier one", code: "duplicate_box")
    }
  }

  others = neighbors_of(state, key, hull(rects + [spot.extent()]))
  grades = others.grade(grid, spot, rects, tile => state.labelers_of(key.0, tile))
  spot.review(grid, reviewer, rects, grades)
  Settlement { rects, spot, rejected }
}

// Two disputes may be about the same apple, and whoever draws it second is refused.
fn check_not_agreed(state: State, key: JobKey, rects: [Rect]) {
  if rects.is_empty() { return }
  if neighbors_of(state, key, hull(rects)).find_agreed(rects) is some(at) {
    fail error.conflict("box {at} has been agreed already", code: "already_agreed")
  }
}
