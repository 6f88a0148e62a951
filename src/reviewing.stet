// The routes by which reviewers claim disputes and settle them. Every box here is in the whole
// picture's pixels, since an apple may reach past anything that the labelers drew.
import error
import json { Json }
import server/http { Request, Response }
import server/saved_state
import server/verbs { Verbs }
import ./access { Reviewer }
import ./agreement { Reason }
import ./geometry { Box, Rect, hull }
import ./mistakes
import ./neighbors { Neighbors, is_duplicate }
import ./queue { JobKey }
import ./spots { Spot }
import ./state { database, Picture, State, has_rejection }
import ./tiling { Grid }

pub fn add_routes(edit router: http.Router<Text>) {
  router.write("DELETE /disputes/claim", release_dispute)

  // These read every spot of a picture, which at the largest comes near the usual limit.
  router.with(http.Options { cpu: 1s, max_body: 262_144 }, group => {
    group.write("POST /disputes/claim", claim_dispute)
    group.write("POST /pictures/:id/disputes/:dispute/verdict", settle)
  })
}

// How many pixels a reviewer is shown around the disputed boxes.
const margin = 32

fn region_of(picture: Picture, spot: Spot) -> Rect { picture.grid.around(spot.extent(), margin) }

// The spot of a dispute that this reviewer holds.
fn held_spot(state: State, key: JobKey, reviewer: Str) -> Spot {
  job = state.dispute_jobs.get(key) else fail queue.not_held()
  if not job.is_held_by(reviewer) { fail queue.not_held() }
  state.spots.get(key) else panic("a job's spot exists")
}

// What one labeler drew in one tile. It has no name, so that the reviewer judges only the boxes.
data DrawingView { tile: Box, boxes: List<Box> }

data DisputeView is Json {
  picture: Text,
  dispute: Int,
  url: Text,
  region: Box,
  reason: Reason,
  drawings: List<DrawingView>,
  agreed_nearby: List<Box>,
  disputed_nearby: List<Box>,
  held_until: Moment,
}

fn claim_dispute(reviewer: Reviewer, request: Request) -> Response {
  reply = database.write(request, reviewer.caller, (state, tx) => {
    key = queue.claim_next(edit state.dispute_jobs, state.pictures, tx.user_id, tx.now)
      else return http.empty(204)
    http.json_of(200, dispute_view(state, key, tx.user_id, tx.now + queue.lease))
  })

  if not reply.is_repeat or reply.status != 200 { return reply }
  first = json.decode<FirstReply>(reply.bytes() else panic("a dispute is sent as JSON"))
  database
      .read(request, state => show_again(state, reviewer.caller.id, first))
      .map(view => http.json_of(200, view))
    else reply
}

data FirstReply is Json { picture: Text, dispute: Int, held_until: Moment }

// A claim that repeats an idempotency key gets its first reply, whose boxes may have been rejected
// since. Returns none if they can't have been, and otherwise the dispute as it is now.
fn show_again(state: State, reviewer: Str, first: FirstReply) -> DisputeView? {
  if state.pictures.has(first.picture) and not has_rejection(state.pictures, first.picture) {
    return none
  }

  dispute_view(state, (first.picture, first.dispute), reviewer, first.held_until)
}

fn dispute_view(state: State, key: JobKey, reviewer: Str, held_until: Moment) -> DisputeView {
  spot = held_spot(state, key, reviewer)
  picture = state.pictures.get(key.0) else panic("a job's picture exists")
  :disputed(reason) = spot.outcome else panic("a settled spot has no job")
  region = region_of(picture, spot)
  others = neighbors_of(state, key, region)
  DisputeView {
    picture: key.0,
    dispute: key.1,
    url: picture.url,
    region: region.to_box(),
    reason,
    drawings: spot.marks.chunks_by(mark => mark.report()).map(marks => DrawingView {
      tile: picture.grid.tile(marks[0].id.tile).to_box(),
      boxes: marks.map(mark => mark.rect.to_box()),
    }),
    agreed_nearby: others.agreed.map(rect => rect.to_box()),
    disputed_nearby: others.disputed.map(mark => mark.rect.to_box()),
    held_until,
  }
}

// The boxes of the picture's other spots that reach into the region.
fn neighbors_of(state: State, key: JobKey, region: Rect) -> Neighbors {
  var found = Neighbors { region }
  for row in state.spots.all().under(key.0) {
    if row.key() != key { found.add(row.value()) }
  }

  found
}

fn release_dispute(reviewer: Reviewer, request: Request) -> Response {
  database.write(request, reviewer.caller, (state, tx) => {
    queue.release(edit state.dispute_jobs, tx.user_id)
    http.empty(204)
  })
}

const max_boxes_per_verdict = 1_000

// `region` is that of the claim that it answers.
data NewVerdict { boxes: List<Box>, region: Box? = none }
  where boxes.size <= max_boxes_per_verdict, "can have at most 1,000 boxes"

NewVerdict is Json { null_is_none = false }

fn settle(
  reviewer: Reviewer,
  request: Request,
  id: Str,
  dispute: Int,
  new: NewVerdict,
) -> Response {
  // Only the write knows a repeat, so nothing else may refuse one.
  claim if fails { saved_state.Database<State>.write failed }

  key: JobKey = (id, dispute)

  // A large spot takes a second to grade, so that's done before the change.
  prepared: Prepared = database.read(request, state => {
    Prepared.ready(draft_verdict(state, key, reviewer.caller.id, new.boxes))
  }) catch refusal {
    :refused(refusal)
  }

  database.write(request, reviewer.caller, (state, tx) => {
    save_verdict(edit state, key, tx.user_id, new.region, prepared)
    http.empty(204)
  })
}

// A dispute's spot as a verdict will leave it, and the labelers who had been rejected in its
// picture when it was read.
pub type Draft { spot: Spot, rejected: List<Text> } where spot.outcome is :reviewed(_)

fn Draft.apples(self) -> List<Rect> {
  :reviewed(verdict) = @spot.outcome else panic("a draft has a verdict")
  verdict.rects
}

// A refusal waits for the change, which a repeat of an accepted verdict skips.
pub type Prepared = ready(Draft) | refused(error.Error)

// A verdict's refusals come in the order of this function's lines.
pub fn save_verdict(
  edit state: State,
  key: JobKey,
  reviewer: Str,
  region: Box?,
  prepared: Prepared,
) {
  // A verdict that names a region settles only a dispute that's shown with just that region.
  claim if succeeds and region is some(named) {
    (old state).pictures.row(key.0) is some(picture)
      and (old state).spots.row(key) is some(spot)
      and named == region_of(picture, spot).to_box()
  }

  picture = error.found(state.pictures.get(key.0))
  spot = held_spot(state, key, reviewer)
  if region is some(named) { queue.check_region(named, region_of(picture, spot)) }
  draft = match prepared {
    :ready(ready) => ready
    :refused(refusal) => fail refusal  // This is where those of `place_apples` come.
  }

  // A rejection since the draft has ended its dispute, even if a new one has the same number.
  if draft.rejected != picture.rejected { fail queue.not_held() }

  // Two disputes may be about the same apple, and whoever draws it second is refused.
  if find_agreed(state, key, draft.apples()) is some(at) {
    fail error.conflict("box {at} has been agreed already", code: "already_agreed")
  }

  // A proof can't tell that the draft was read from this same row.
  if draft.spot.marks != spot.marks { panic("a spot's marks don't change") }
  queue.finish(edit state.dispute_jobs, key, reviewer)
  state.spots.put(key, draft.spot)
  mistakes.count(edit state, draft.spot.grades())
}

pub fn draft_verdict(state: State, key: JobKey, reviewer: Str, boxes: [Box]) -> Draft {
  Picture { grid, rejected, .. } = error.found(state.pictures.get(key.0))
  var spot = held_spot(state, key, reviewer)
  apples = place_apples(grid, spot, boxes)
  others = neighbors_of(state, key, hull(apples + [spot.extent()]))
  grades = others.grade(grid, spot, apples, tile => state.labelers_of(key.0, tile))
  spot.review(grid, reviewer, apples, grades)
  Draft { spot, rejected }
}

// A verdict's boxes have to be in the picture, on its dispute, and of different apples.
fn place_apples(grid: Grid, spot: Spot, boxes: [Box]) -> List<Rect> {
  apples = grid.picture().place_all(boxes)
    else fail error.bad_request("a box sticks out of the picture", code: "outside_picture")

  for at, apple in apples {
    if not spot.marks.any(mark => mark.rect.overlaps(apple)) {
      fail error.bad_request("box {at} touches none of the disputed boxes", code: "outside_dispute")
    }

    if apples[..at].any(earlier => is_duplicate(earlier, apple)) {
      fail error.bad_request("box {at} repeats an earlier one", code: "duplicate_box")
    }
  }

  apples
}

// The position of the first of these apples that another spot has already.
fn find_agreed(state: State, key: JobKey, apples: [Rect]) -> Size? {
  if apples.is_empty() { return none }
  neighbors_of(state, key, hull(apples)).find_agreed(apples)
}
