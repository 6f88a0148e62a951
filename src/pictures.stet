// The routes by which a manager adds pictures and collects the results.
import error
import json { Json }
import server/http { Created, Reply, Request, Response }
import server/verbs { Verbs }
import ./access { Manager }
import ./state { database, Picture, PictureUrl, Side }

pub fn add_routes(edit router: http.Router<Text>) { router.write("POST /pictures", add) }

data NewPicture is Json { url: PictureUrl, width: Side, height: Side }
data PictureView is Json { id: Text, url: Text, width: Int, height: Int }

fn add(caller: Manager, request: Request, new: NewPicture) -> Response {
  database.write(request, caller, (state, tx) => {
    id = tx.new_id()
    picture = Picture { url: new.url, width: new.width, height: new.height }
    if state.pictures.has_conflict(id, picture) {
      fail error.conflict("a picture with that URL has been added already", code: "duplicate_url")
    }

    state.pictures.insert(id, picture)
    Created(PictureView { id, url: new.url, width: new.width, height: new.height }).respond()
  })
}
