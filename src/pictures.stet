// The routes by which a manager adds pictures and collects the results.
import error
import json { Json }
import server/http { Created, Reply, Request, Response }
import server/verbs { Verbs }
import ./access { Manager }
import ./accounts
import ./geometry { Length }
import ./paging
import ./queue { Job, Queue, labelers_per_tile }
import ./results
import ./state { database, Picture, PictureUrl, State, is_matched }
import ./tiling { Grid, Overlap, TileSize, max_tiles }

pub fn add_routes(edit router: http.Router<Text>) {
  router.write("POST /pictures", add)
  router.read("GET /pictures", list)
  router.read("GET /pictures/:id", show)
  router.write("DELETE /pictures/:id", withdraw)
  router.write("POST /pictures/:id/pause", pause)
  router.write("POST /pictures/:id/resume", resume)
  router.read("GET /pictures/:id/boxes", agreed_boxes)
  router.read("GET /workers/:id/pictures", list_labeled_by)
}

pub data NewPicture is Json {
  url: PictureUrl,
  width: Length,
  height: Length,
  tile_size: TileSize = 512,
  overlap: Overlap = 64,
}

pub type AllowedGrid = Grid where it.tile_count() <= max_tiles

pub fn NewPicture.grid(self) -> AllowedGrid {
  if 2 * @overlap > @tile_size {
    fail error.bad_request("overlap can be at most half of tile_size", code: "bad_overlap")
  }

  grid = Grid { width: @width, height: @height, tile_size: @tile_size, overlap: @overlap }
  if grid.tile_count() > max_tiles {
    fail error.bad_request(
      "that makes over {max_tiles} tiles, so use a larger tile_size",
      code: "too_many_tiles",
    )
  }

  grid
}

pub type Status = labeling | matching | reviewing | done

fn status_of(state: State, id: Str) -> Status {
  // A picture isn't done while a tile lacks a report, or a spot waits for a reviewer.
  claim if state.is_valid() and result is not :labeling {
    every tile: Int {
      if state.has_tile(id, tile) { state.has_two_reports(id, tile) }
    }
  }

  claim if state.is_valid() and result is :done {
    is_matched(state.pictures, id) and every number: Int {
      state.spots.row((id, number))?.outcome is not some(:disputed(_))
    }
  }

  if state.tile_jobs.count_under(id) > 0 { return :labeling }
  if not is_matched(state.pictures, id) { return :matching }
  if state.dispute_jobs.count_under(id) > 0 { :reviewing } else { :done }
}

pub data PictureView is Json {
  id: Text,
  url: Text,
  width: Int,
  height: Int,
  tile_size: Int,
  overlap: Int,
  tiles: Int,
  status: Status,
  is_paused: Bool,
  tiles_left: Int,
  disputes_left: Int,
}

pub fn view(state: State, id: Str, picture: Picture) -> PictureView {
  Grid { width, height, tile_size, overlap } = picture.grid
  PictureView {
    id,
    url: picture.url,
    width,
    height,
    tile_size,
    overlap,
    tiles: picture.grid.tile_count(),
    status: status_of(state, id),
    is_paused: picture.is_paused,
    tiles_left: state.tile_jobs.count_under(id),
    disputes_left: state.dispute_jobs.count_under(id),
  }
}

fn add(caller: Manager, request: Request, new: NewPicture) -> Response {
  grid: AllowedGrid = new.grid()
  database.write(request, caller, (state, tx) => {
    id = tx.new_id()
    picture = Picture { url: new.url, grid }
    check_url_is_free(state, id, picture)
    state.pictures.insert(id, picture)
    queue_tiles(edit state.tile_jobs, id, picture.grid.tile_count())
    Created(view(state, id, picture)).respond()
  })
}

pub fn check_url_is_free(state: State, id: Str, picture: Picture) {
  if state.pictures.has_conflict(id, picture) {
    fail error.conflict("a picture with that URL has been added already", code: "duplicate_url")
  }
}

fn queue_tiles(edit jobs: Queue, id: Str, count: Size) {
  claim every other: Text, tile: Int {
    if other == id and 0 <= tile < count {
      jobs.row((other, tile)) is some(job) and job.places == 2 and job.done_by.is_empty()
    } else {
      identical(jobs.row((other, tile)), (old jobs).row((other, tile)))
    }
  }

  for tile in 0..count { jobs.insert((id, tile), Job(labelers_per_tile)) }
}

fn list(_: Manager, request: Request, wanted: paging.Wanted) -> paging.Page<PictureView> {
  database.read(request, state => {
    paging.reply(
      state.pictures.all()
        .page(wanted.from, wanted.limit, (id, picture) => view(state, id, picture))
    )
  })
}

// The pictures in which a labeler has a report.
fn list_labeled_by(
  _: Manager,
  request: Request,
  id: Str,
  wanted: paging.Wanted,
) -> paging.Page<PictureView> {
  _ = accounts.find_labeler(id)
  database.read(request, state => {
    // Their next picture is looked up ahead, so the ones before it are passed without the disk.
    var next = next_labeled_by(state, id, "")
    paging.reply(
      state.pictures.all().page<PictureView>(wanted.from, wanted.limit, (key, picture) => {
        if (try next) < key { next = next_labeled_by(state, id, key) }
        if next == some(key) { view(state, key, picture) } else { none }
      })
    )
  })
}

// The first picture from this id on in which the labeler has a report.
fn next_labeled_by(state: State, labeler: Str, id: Str) -> Text? {
  theirs = state.reports.all_by(it => it.labeler_and_picture).under(labeler)
  theirs.from((labeler, id)).limit(1).keys().first()?.0
}

fn show(_: Manager, request: Request, id: Str) -> PictureView {
  database.read(request, state => view(state, id, error.found(state.pictures.get(id))))
}

// A picture that nobody can open would otherwise stay at the head of a queue for good.
fn pause(caller: Manager, request: Request, id: Str) -> Response {
  database.write(request, caller, (state, _) => {
    set_paused(edit state, id, true)
    queue.release_picture(edit state.tile_jobs, id)
    queue.release_picture(edit state.dispute_jobs, id)
    http.empty(204)
  })
}

fn resume(caller: Manager, request: Request, id: Str) -> Response {
  database.write(request, caller, (state, _) => {
    set_paused(edit state, id, false)
    http.empty(204)
  })
}

fn set_paused(edit state: State, id: Str, is_paused: Bool) {
  picture = error.found(state.pictures.get(id))
  state.pictures.put(id, Picture { ..picture, is_paused })
}

fn withdraw(caller: Manager, request: Request, id: Str) -> Response {
  database.write(request, caller, (state, _) => {
    _ = error.found(state.pictures.get(id))
    if status_of(state, id) is not :labeling {
      fail error.conflict("every tile of that picture has been labeled", code: "already_labeled")
    }

    remove_picture(edit state, id)
    http.empty(204)
  })
}

fn remove_picture(edit state: State, id: Str) {
  claim every other: Text, tile: Int, labeler: Text {
    state.has_report(other, tile, labeler)
      == (other != id and (old state).has_report(other, tile, labeler))
  }

  claim if (old state).tile_jobs_are_valid() { state.tile_jobs_are_valid() }
  claim if (old state).no_tile_is_skipped() { state.no_tile_is_skipped() }

  state.pictures.remove(id)
  _ = state.tile_jobs.remove_range(:under(id))
  _ = state.reports.remove_range(:under(id))
  state.set_aside.remove(id)
}

// The picture's status says whether more boxes may come.
data Results is Json { picture: PictureView, apples: List<results.AppleView> }

fn agreed_boxes(_: Manager, request: Request, id: Str) -> Results {
  database.read(request, state => Results {
    picture: view(state, id, error.found(state.pictures.get(id))),
    apples: results.agreed_apples(state, id),
  })
}
