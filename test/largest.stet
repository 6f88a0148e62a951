// Takes the largest pictures that the limits allow through the built server: 256 tiles, with 200
// boxes in each report. One has as many disputes as it can, and in the other every box is in one
// dispute. Each is corrected on the way, and then a labeler is rejected in it. Every answer
// names its region.
import exec
import json { Json }
import settings
import tasks
import web

data Login is Json { name: Text, password: Text }
data NewWorker is Json { name: Text, password: Text, role: Text }
data Session is Json { token: Text }
data NewPicture is Json { url: Text, width: Int, height: Int, tile_size: Int, overlap: Int }
data Picture is Json { id: Text, status: Text, tiles: Int, disputes_left: Int }
data Box is Json { x: Int, y: Int, width: Int, height: Int }
data Boxes is Json { boxes: List<Box> }
data Answer is Json { region: Box, boxes: List<Box> }
data Tile is Json { tile: Int, region: Box }
data Dispute is Json { picture: Text, dispute: Int, region: Box, drawings: List<Boxes> }
data Apple is Json { box: Box }
data Results is Json { apples: List<Apple> }
data Worker is Json { id: Text, name: Text }
data Workers is Json { items: List<Worker> }
data Pictures is Json { items: List<Picture> }
data Rejection is Json { labeler: Text }
data Mistake is Json { count: Int }
data Tally is Json { good_boxes: Int, mistakes: List<Mistake> }

const password = "a long password"

fn start() -> exec.Child {
  program = settings.program("PROGRAM") else panic("PROGRAM isn't set")
  options = exec.Start {
    output: :pipe,
    error: :inherit,
    overrides: exec.any_environment(),
    env: [
      exec.Variable { name: "MANAGER_NAME", value: "meg" },
      exec.Variable { name: "MANAGER_PASSWORD", value: password },
    ],
  }

  :started(server) = exec.start(program, options) else panic("the server didn't start")
  if Exec.stream(server, :output)?.next() is none { panic("the server didn't start") }
  server
}

fn log_in(name: Str) -> web.Client {
  url = settings.url("URL") else panic("URL isn't set")

  // The tangled verdict takes 5 s, and more in a quick build. This is the server's own limit.
  var api = web.Client { site: web.site(url), timeout: 30s }
  token = api.post_json<Session>("/login", json.encode(Login { name, password })).token
  api.auth = web.bearer_from_secret(copy token, url)
  api
}

fn hire(meg: web.Client, name: Str) -> web.Client {
  _ = meg.post("/workers", :json(json.encode(NewWorker { name, password, role: "labeler" })))
  log_in(name)
}

fn timed<T: Owned, E>(what: Str, work: fn() -> T fails E) -> T fails E {
  began = Clock.monotonic()
  result = work()
  Console.print("{what}: {Clock.monotonic() - began}")
  result
}

// Labels a new picture, in which `draw` gives each labeler's boxes by number, and waits for
// matching.
fn label(
  meg: web.Client,
  labelers: [web.Client],
  name: Str,
  overlap: Int,
  draw: fn(Int, Int) -> Box,
) -> Picture {
  side = 16 * (512 - overlap) + overlap
  new = NewPicture {
    url: "https://example.com/{name}.jpg",
    width: side,
    height: side - 1,
    tile_size: 513,
    overlap,
  }

  id = meg.post_json<Picture>("/pictures", json.encode(new)).id

  // The first correction replaces every tile, and the second keeps all but the last row's.
  for (field, value, tiles) in [("tile_size", 512, 240), ("height", side, 16)] {
    correct(meg, id, json.object().put(field, value).finish())
    for who, labeler in labelers { report(labeler, id, tiles, number => draw(who, number)) }
  }

  wait_for_matching(meg, id, name)
}

fn correct(meg: web.Client, id: Str, body: json.Whole) {
  request = web.Request { method: "PATCH", body: :json(body) }
  _ = timed("correcting", () => meg.request("/pictures/{id}", request))
}

fn report(labeler: web.Client, id: Str, tiles: Int, draw: fn(Int) -> Box) {
  for _ in 0..tiles {
    Tile { tile, region } = labeler.post_json<Tile>("/tiles/claim", json.object().finish())
    body = json.encode(Answer { region, boxes: List.filled_by(200, draw) })
    _ = labeler.post("/pictures/{id}/tiles/{tile}/report", :json(body))
  }
}

fn wait_for_matching(meg: web.Client, id: Str, name: Str) -> Picture {
  timed("matching {name}", () => {
    for _ in 0..1_200 {
      picture = meg.get_json<Picture>("/pictures/{id}")
      if picture.status != "matching" { return picture }
      _ = tasks.sleep(100ms)
    }

    panic("{name} wasn't matched")
  })
}

fn claim(meg: web.Client) -> Dispute {
  timed("claiming", () => meg.post_json<Dispute>("/disputes/claim", json.object().finish()))
}

fn expect_no_dispute(meg: web.Client) {
  reply = timed("claiming nothing", () => meg.post("/disputes/claim", :empty))
  if reply.status != 204 { panic("a dispute was handed out") }
}

fn settle(meg: web.Client, job: Dispute, take boxes: List<Box>) {
  path: Url = "/pictures/{job.picture}/disputes/{job.dispute}/verdict"
  _ = timed("settling", () => meg.post(path, :json(json.encode(Answer {
    region: job.region,
    boxes,
  }))))
}

fn expect_apples(meg: web.Client, picture: Picture, count: Int) {
  found = timed("fetching", () => meg.get_json<Results>("/pictures/{picture.id}/boxes").apples.size)
  if found != count { panic("there are {found} apples, and not {count}") }
}

// Small boxes that touch no other, away from where the tiles overlap.
fn dot(number: Int, shift: Int) -> Box {
  Box { x: 100 + number % 20 * 15, y: 100 + number / 20 * 30 + shift, width: 10, height: 10 }
}

fn id_of(meg: web.Client, name: Str) -> Text {
  workers = meg.get_json<Workers>("/workers").items
  (workers.first_where(worker => worker.name == name) else panic("nobody is called {name}")).id
}

fn reject(meg: web.Client, picture: Picture, name: Str) {
  body = json.encode(Rejection { labeler: id_of(meg, name) })
  now = timed("rejecting", () => meg.post_json<Picture>("/pictures/{picture.id}/reject", body))
  if now.status != "labeling" or now.disputes_left != 0 { panic("a rejection left a dispute") }
  expect_apples(meg, picture, 0)
}

fn expect_work(meg: web.Client, name: Str, pictures: Int, grades: Int) {
  id = id_of(meg, name)
  listed = timed("listing", () => meg.get_json<Pictures>("/workers/{id}/pictures").items.size)
  if listed != pictures { panic("{name} has {listed} pictures, and not {pictures}") }
  tally = meg.get_json<Tally>("/workers/{id}/mistakes")
  found = tally.good_boxes + tally.mistakes.sum(mistake => mistake.count)
  if found != grades { panic("{name} has {found} grades, and not {grades}") }
}

fn main() {
  var server = start()
  meg = log_in("meg")
  labelers = [hire(meg, "ann"), hire(meg, "bo")]

  agreed = label(meg, labelers, "agreed", 64, (_, number) => dot(number, 0))
  expect_apples(meg, agreed, 51_200)

  tangled =
    label(meg, labelers, "tangled", 256, (_, _) => Box { x: 0, y: 0, width: 512, height: 512 })
  tangle = claim(meg)
  if tangle.drawings.sum(drawing => drawing.boxes.size) != 102_400 { panic("a box was lost") }
  settle(meg, tangle, List.filled_by(1_000, at => Box {
    x: at % 40 * 100,
    y: at / 40 * 160,
    width: 100,
    height: 100,
  }))

  expect_apples(meg, tangled, 1_000)

  disputed = label(meg, labelers, "disputed", 64, (who, number) => dot(number, 15 * who))
  if disputed.disputes_left != 102_400 { panic("a dispute was lost") }
  job = claim(meg)
  settle(meg, job, job.drawings[0].boxes)

  _ = claim(meg)
  _ = timed("pausing", () => meg.post("/pictures/{disputed.id}/pause", :empty))
  longest_url = "https://example.com/".pad_end(2_000, 'a')
  correct(meg, disputed.id, json.object().put("url", longest_url).finish())
  expect_no_dispute(meg)

  // It's all really on the disk.
  _ = exec.stop(server, :kill, 0s)
  server = timed("restarting", () => start())
  expect_apples(meg, agreed, 51_200)
  expect_apples(meg, disputed, 1)
  expect_no_dispute(meg)
  _ = timed("resuming", () => meg.post("/pictures/{disputed.id}/resume", :empty))
  if claim(meg).dispute != job.dispute + 1 { panic("a resumed dispute lost its place") }

  for picture in [agreed, tangled, disputed] { reject(meg, picture, "bo") }
  expect_no_dispute(meg)
  expect_work(meg, "ann", pictures: 3, grades: 0)

  // Started tiles go in the order of their pictures, so these are the first one's.
  cy = hire(meg, "cy")
  report(cy, agreed.id, 256, number => dot(number, 0))
  expect_apples(meg, wait_for_matching(meg, agreed.id, "agreed again"), 51_200)
  expect_work(meg, "cy", pictures: 1, grades: 51_200)

  // The tangled verdict's 1,000 apples are gone.
  report(cy, tangled.id, 256, _ => Box { x: 0, y: 0, width: 512, height: 512 })
  if wait_for_matching(meg, tangled.id, "tangled again").disputes_left != 1 {
    panic("nobody is asked about the gone apples")
  }

  if exec.stop(server, :term, 30s) is not :exited(0) { panic("the server didn't stop cleanly") }
}
