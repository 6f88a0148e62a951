// The routes by which labelers claim tiles and report what they drew.
import json { Json }
import server/http { Request, Response }
import server/verbs { Verbs }
import ./access { Labeler }
import ./geometry { Box }
import ./queue
import ./state { database }

pub fn add_routes(edit router: http.Router<Text>) {
  router.write("POST /tiles/claim", claim_tile)
  router.write("DELETE /tiles/claim", release_tile)
}

data TileView is Json { picture: Text, tile: Int, url: Text, region: Box, held_until: Moment }

fn claim_tile(labeler: Labeler, request: Request) -> Response {
  database.write(request, labeler.caller, (state, tx) => {
    (id, tile) =
      queue.claim_next(edit state.tile_jobs, tx.user_id, tx.now) else return http.empty(204)
    picture = state.pictures.get(id) else panic("a job's picture exists")
    region = picture.grid.tile(tile).to_box()
    http.json_of(200, TileView {
      picture: id,
      tile,
      url: picture.url,
      region,
      held_until: tx.now + queue.lease,
    })
  })
}

fn release_tile(labeler: Labeler, request: Request) -> Response {
  database.write(request, labeler.caller, (state, tx) => {
    queue.release(edit state.tile_jobs, tx.user_id)
    http.empty(204)
  })
}
