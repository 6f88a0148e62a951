// The routes by which labelers claim tiles and report what they drew. Each handler only passes its
// inputs to a function that privacy.stet's proof covers, so put any new logic there.
import error
import json { Json }
import server/http { Request, Response }
import server/saved_state
import server/verbs { Verbs }
import ./access { Labeler }
import ./geometry { Box, Rect }
import ./matcher
import ./mistakes
import ./queue { JobKey }
import ./state { database, Report, State }

pub fn add_routes(edit router: http.Router<Text>) {
  router.write("POST /tiles/claim", claim_tile)
  router.write("DELETE /tiles/claim", release_tile)
  router.write("POST /pictures/:id/tiles/:tile/report", report)
}

data TileView is Json { picture: Text, tile: Int, url: Text, region: Box, held_until: Moment }

// Whether the region has just the pixels of the tile in which `accept_report` places the boxes.
spec fn TileView.is_exact(self, state: State) -> Bool {
  state.pictures.row(@picture) is some(picture)
    and @url == picture.url
    and 0 <= @tile < picture.grid.tile_count()
    and every x: Int, y: Int {
      @region.has_pixel(x, y) == picture.grid.tile(@tile).has_pixel(x, y)
    }
}

fn claim_tile(labeler: Labeler, request: Request) -> Response {
  database.write(request, labeler.caller, (state, tx) => give_tile(edit state, tx.user_id, tx.now))
}

pub fn give_tile(edit state: State, labeler: Str, now: Moment) -> Response {
  // The reply is of a tile that the labeler now holds, and shows where their boxes will be saved.
  claim result.status == 204 or any view: TileView {
    identical(result, http.json_of(200, view))
      and holds(state, (view.picture, view.tile), labeler)
      and view.is_exact(state)
  }

  (id, tile) =
    queue.claim_next(edit state.tile_jobs, state.pictures, labeler, now) else return http.empty(204)
  picture = state.pictures.get(id) else panic("a job's picture exists")
  region = picture.grid.tile(tile).to_box()
  http.json_of(200, TileView {
    picture: id,
    tile,
    url: picture.url,
    region,
    held_until: now + queue.lease,
  })
}

fn release_tile(labeler: Labeler, request: Request) -> Response {
  database.write(request, labeler.caller, (state, tx) => take_back_tile(edit state, tx.user_id))
}

pub fn take_back_tile(edit state: State, labeler: Str) -> Response {
  queue.release(edit state.tile_jobs, labeler)
  http.empty(204)
}

const max_boxes_per_report = 200

// `region` is that of the claim that it answers.
data NewReport { boxes: List<Box>, region: Box? = none }
  where boxes.size <= max_boxes_per_report, "can have at most 200 boxes"

NewReport is Json { null_is_none = false }

fn report(labeler: Labeler, request: Request, id: Str, tile: Int, new: NewReport) -> Response {
  // Only the write knows a repeat, so nothing else may refuse one.
  claim if fails { saved_state.Database<State>.write failed }

  database.write(request, labeler.caller, (state, tx) => {
    reply = accept_report(edit state, tx.user_id, id, tile, new.boxes, new.region)
    matcher.start_if_labeled(state, edit tx, id)
    reply
  })
}

pub fn accept_report(
  edit state: State,
  labeler: Str,
  id: Str,
  tile: Int,
  boxes: [Box],
  region: Box?,
) -> Response {
  // A report is accepted just if its labeler holds the tile, it names no other region, and every
  // box is inside it.
  claim succeeds
    == (holds(old state, (id, tile), labeler)
      and old state.pictures.row(id) is some(picture)
      and (region is none or region == some(picture.grid.tile(tile).to_box()))
      and every box in boxes { picture.grid.tile(tile).place(box) is not none })

  // Each box is saved on exactly the same pixels of the picture, and no other report changes.
  claim if succeeds {
    state.pictures.row(id) is some(picture)
      and state.reports.row((id, tile, labeler)) is some(report)
      and report.rects.size == boxes.size
      and every at, box in boxes { picture.grid.tile(tile).place(box) == some(report.rects[at]) }
  }

  claim if succeeds {
    state.reports.differs_only_at(old state.reports, (id, tile, labeler))
  }

  // It ends this labeler's hold, and nobody else's.
  claim if succeeds {
    every key: JobKey, worker: Text {
      holds(state, key, worker)
        == (holds(old state, key, worker) and (key != (id, tile) or worker != labeler))
    }
  }

  claim if succeeds and (old state).tile_jobs_are_valid() { state.tile_jobs_are_valid() }
  claim if succeeds and (old state).is_valid() { state.no_tile_is_skipped() }

  picture = error.found(state.pictures.get(id))
  queue.finish(edit state.tile_jobs, (id, tile), labeler)
  if region is some(named) { queue.check_region(named, picture.grid.tile(tile)) }
  rects = picture.grid.tile(tile).place_all(boxes)
    else fail error.bad_request("a box sticks out of the tile", code: "outside_tile")
  state.reports.insert((id, tile, labeler), Report { rects })
  mistakes.count_tile(edit state, labeler)

  // Earlier reports stay, so a tile that leaves the queue has this one and its first labeler's.
  prove every other: Text, number: Int, who: Text {
    if (old state).has_report(other, number, who) { state.has_report(other, number, who) }
  }

  prove state.has_report(id, tile, labeler)
  prove if (old state).tile_jobs_are_valid() and state.tile_jobs.row((id, tile)) is none {
    (old state).tile_jobs.row((id, tile)) is some(job)
      and job.done_by.size == 1
      and job.done_by[0] != labeler
      and state.has_report(id, tile, job.done_by[0])
  }

  http.empty(204)
}

pub spec fn holds(state: State, key: JobKey, labeler: Str) -> Bool {
  state.tile_jobs.row(key) is some(job) and job.is_held_by(labeler)
}
