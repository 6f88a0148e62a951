// The route by which a manager corrects a picture's URL.
import error
import json { Json }
import server/http { Request, Response }
import server/verbs { Verbs }
import ./access { Manager }
import ./pictures
import ./state { database, Picture, PictureUrl }

pub fn add_routes(edit router: http.Router<Text>) { router.write("PATCH /pictures/:id", correct) }

data Correctable is Json { url: PictureUrl }

fn correct(caller: Manager, request: Request, id: Str, patch: http.Patch<Correctable>) -> Response {
  // The fields that are left out are read in the change, so that two corrections at once both
  // count.
  database.write(request, caller, (state, _) => {
    was = error.found(state.pictures.get(id))
    values = patch.applied_to(Correctable { url: was.url })
    picture = Picture { ..was, url: values.url }
    pictures.check_url_is_free(state, id, picture)
    state.pictures.put(id, picture)
    http.json_of(200, pictures.view(state, id, picture))
  })
}
