// The routes by which labelers claim tiles and report what they drew.
import error
import json { Json }
import server/http { Request, Response }
import server/verbs { Verbs }
import ./access { Labeler }
import ./geometry { Box, Rect }
import ./matcher
import ./mistakes
import ./queue
import ./state { database, Report }

pub fn add_routes(edit router: http.Router<Text>) {
  router.write("POST /tiles/claim", claim_tile)
  router.write("DELETE /tiles/claim", release_tile)
  router.write("POST /pictures/:id/tiles/:tile/report", report)
}

data TileView is Json { picture: Text, tile: Int, url: Text, region: Box, held_until: Moment }

fn claim_tile(labeler: Labeler, request: Request) -> Response {
  database.write(request, labeler.caller, (state, tx) => {
    (id, tile) =
      queue.claim_next(edit state.tile_jobs, tx.user_id, tx.now) else return http.empty(204)
    picture = state.pictures.get(id) else panic("a job's picture exists")
    region = picture.grid.tile(tile).to_box()
    http.json_of(200, TileView {
      picture: id,
      tile,
      url: picture.url,
      region,
      held_until: tx.now + queue.lease,
    })
  })
}

fn release_tile(labeler: Labeler, request: Request) -> Response {
  database.write(request, labeler.caller, (state, tx) => {
    queue.release(edit state.tile_jobs, tx.user_id)
    http.empty(204)
  })
}

const max_boxes_per_report = 200

data NewReport is Json { boxes: List<Box> }
  where boxes.size <= max_boxes_per_report, "can have at most 200 boxes"

fn report(labeler: Labeler, request: Request, id: Str, tile: Int, new: NewReport) -> Response {
  database.write(request, labeler.caller, (state, tx) => {
    picture = error.found(state.pictures.get(id))
    queue.finish(edit state.tile_jobs, (id, tile), tx.user_id)
    rects = picture.grid.tile(tile).place_all(new.boxes)
      else fail error.bad_request("a box sticks out of the tile", code: "outside_tile")
    state.reports.insert((id, tile, tx.user_id), Report { rects })
    mistakes.count_tile(edit state, tx.user_id)
    matcher.start_if_labeled(state, edit tx, id)
    http.empty(204)
  })
}
