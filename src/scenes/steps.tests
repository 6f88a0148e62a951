// The steps that scenes share. A scene runs the real server on a simulated network, disk and clock.
import json
import server/scenarios { Reply, TestClient, anonymous, as_user, becomes_true, kill, start }
import ../main

// --- Servers and accounts ---

pub fn with_server(scene: fn()) {
  scenarios.run(main.main, settings: ["MANAGER_NAME=meg", "MANAGER_PASSWORD=meg password"], scene)
}

pub data Team {
  meg: TestClient,
  ann: TestClient,
  bo: TestClient,
  cy: TestClient,
  di: TestClient,
  rex: TestClient,
}

pub const labeler_names: List<Text> = ["ann", "bo", "cy", "di"]
const everyone: List<Text> = labeler_names + ["rex"]

// Anyone but Meg who isn't `hired` is a stranger.
pub fn hire_team(hired: [Text] = everyone) -> Team {
  meg = log_in("meg")
  [ann, bo, cy, di, rex] = everyone.map(name => {
    role = if name == "rex" { "reviewer" } else { "labeler" }
    if hired.has(name) { hire(meg, name, role) } else { anonymous() }
  }) else panic("the team has five workers")

  Team { meg, ann, bo, cy, di, rex }
}

// A simulation hires only those that it needs, since it tries more orders if its runs are short.
pub fn with_team(hired: [Text] = everyone, scene: fn(Team)) {
  with_server(() => scene(hire_team(hired)))
}

pub fn crash_and_restart() {
  kill()
  start([])
}

pub fn try_login(name: Str, password: Str) -> Reply {
  anonymous().post("/login", json.object().put("name", name).put("password", password).finish())
}

pub fn log_in(name: Str) -> TestClient {
  as_user(name).with_login(try_login(name, "{name} password"))
}

pub fn post_worker(manager: TestClient, name: Str, role: Str, password: Str? = none) -> Reply {
  body = json.object().put("name", name).put("password", password else "{name} password")
  manager.post("/workers", body.put("role", role).finish())
}

pub fn hire(manager: TestClient, name: Str, role: Str) -> TestClient {
  expect post_worker(manager, name, role).status() == 201
  log_in(name)
}

pub fn id_of(manager: TestClient, name: Str) -> Text {
  workers = manager.get("/workers")
  for at in 0..workers.int_at("items.size") {
    if workers.text_at("items.{at}.name") == name { return workers.text_at("items.{at}.id") }
  }

  panic("nobody is called {name}")
}

pub fn disable(manager: TestClient, id: Str) -> Reply { manager.post("/workers/{id}/disable", "") }

pub fn enable(manager: TestClient, id: Str) -> Reply { manager.post("/workers/{id}/enable", "") }

pub fn change_password(worker: TestClient, old_password: Str, password: Str) -> Reply {
  body = json.object().put("old_password", old_password).put("password", password)
  worker.put("/password", body.finish())
}

pub fn with_key(client: TestClient) -> TestClient {
  client.with_header("idempotency-key", "the same key")
}

// --- Boxes ---

// A box's x, y, width and height.
pub type Drawn = (Int, Int, Int, Int)

pub const p: Drawn = (100, 50, 50, 50)
pub const q: Drawn = (300, 50, 50, 50)
pub const r: Drawn = (100, 250, 50, 50)

// A box that touches no other labeler's.
pub fn box_of(labeler: Str) -> Drawn {
  (100, 50 * (labeler_names.find(labeler) else panic("only a labeler draws")), 20, 20)
}

pub fn box_json(box: Drawn) -> Text {
  json.object().put("x", box.0).put("y", box.1).put("width", box.2).put("height", box.3).finish()
}

pub fn boxes_json(boxes: [Drawn]) -> Text { "[{boxes.map(box => box_json(box)).join(",")}]" }

pub fn box_in(reply: Reply, path: Str) -> Drawn {
  values = ["x", "y", "width", "height"].map(field => reply.int_at("{path}.{field}"))
  (values[0], values[1], values[2], values[3])
}

// --- What a manager does to a picture ---

pub fn url_of(name: Str) -> Text { "https://example.com/{name}.jpg" }

pub fn post_picture(manager: TestClient, url: Str, width: Int, height: Int) -> Reply {
  body = json.object().put("url", url).put("width", width).put("height", height)
  manager.post("/pictures", body.finish())
}

// The usual size makes one tile. `name` tells a test's pictures apart.
pub fn add_picture(
  manager: TestClient,
  width: Int = 500,
  height: Int = 400,
  name: Str = "a",
) -> Text {
  post_picture(manager, url_of(name), width, height).text_at("id")
}

pub fn pause(manager: TestClient, id: Str) -> Reply { manager.post("/pictures/{id}/pause", "") }

pub fn resume(manager: TestClient, id: Str) -> Reply { manager.post("/pictures/{id}/resume", "") }

pub fn post_rejection(manager: TestClient, id: Str, labeler: Str) -> Reply {
  manager.post("/pictures/{id}/reject", json.object().put("labeler", labeler).finish())
}

pub fn reject(manager: TestClient, id: Str, name: Str) -> Reply {
  reply = post_rejection(manager, id, id_of(manager, name))
  expect reply.status() == 200 and reply.body == manager.get("/pictures/{id}").body
  expect reply.text_at("status") == "labeling" and reply.int_at("disputes_left") == 0
  expect agreed(manager, id).is_empty()
  reply
}

pub fn correct(manager: TestClient, id: Str, body: Str) -> Reply {
  reply = manager.patch("/pictures/{id}", body)
  expect reply.status() == 200 and reply.body == manager.get("/pictures/{id}").body
  reply
}

// The status and the code with which a correction is refused. It has to change no picture.
pub fn refused_correction(manager: TestClient, id: Str, body: Str) -> (Int, Text) {
  before = manager.get("/pictures").body
  reply = manager.patch("/pictures/{id}", body)
  expect manager.get("/pictures").body == before and not reply.text_at("message").is_empty()
  error_in(reply)
}

// --- What a manager sees ---

pub fn status_of(manager: TestClient, id: Str) -> Text {
  manager.get("/pictures/{id}").text_at("status")
}

pub fn tiles_left(manager: TestClient, id: Str) -> Int {
  manager.get("/pictures/{id}").int_at("tiles_left")
}

pub fn disputes_left(manager: TestClient, id: Str) -> Int {
  manager.get("/pictures/{id}").int_at("disputes_left")
}

pub fn is_paused(manager: TestClient, id: Str) -> Bool {
  json.decode<Bool>(manager.get("/pictures/{id}").json_at("is_paused"))
}

pub fn wait_for_matching(manager: TestClient, id: Str) {
  expect becomes_true(5m, () => status_of(manager, id) != "matching")
}

pub fn agreed(manager: TestClient, id: Str) -> List<Drawn> {
  reply = manager.get("/pictures/{id}/boxes")
  List.filled_by(reply.int_at("apples.size"), at => box_in(reply, "apples.{at}.box"))
}

// The names of the labelers whose boxes support a picture's first apple, and its reviewer's.
pub fn behind_first_apple(manager: TestClient, id: Str) -> List<Str> {
  apple = manager.get("/pictures/{id}/boxes").json_at("apples.0")
  ["ann", "bo", "cy", "di", "rex"].filter(name => apple.contains(id_of(manager, name)))
}

pub fn ids_in(page: Reply) -> List<Text> {
  List.filled_by(page.int_at("items.size"), at => page.text_at("items.{at}.id"))
}

pub fn pictures_of(manager: TestClient, name: Str, query: Str = "") -> Reply {
  manager.get("/workers/{id_of(manager, name)}/pictures{query}")
}

pub fn tally_of(manager: TestClient, name: Str) -> Reply {
  manager.get("/workers/{id_of(manager, name)}/mistakes")
}

// A labeler's grades, as in "2 good, 1 extra".
pub fn grades_of(manager: TestClient, name: Str) -> Text {
  tally = tally_of(manager, name)
  var parts: List<Text> = ["{tally.int_at("good_boxes")} good"]
  for at in 0..tally.int_at("mistakes.size") {
    parts.push("{tally.int_at("mistakes.{at}.count")} {tally.text_at("mistakes.{at}.kind")}")
  }

  parts.join(", ")
}

// --- Claims and answers ---

pub fn claim_tile(labeler: TestClient) -> Reply { labeler.post("/tiles/claim", "") }

pub fn claim_dispute(reviewer: TestClient) -> Reply { reviewer.post("/disputes/claim", "") }

// A picture's id, and the number of one of its tiles or disputes.
pub type Job = tile(Text, Int) | dispute(Text, Int)

pub fn job_in(claimed: Reply) -> Job {
  id = claimed.text_at("picture")
  if claimed.contains("dispute") {
    :dispute(id, claimed.int_at("dispute"))
  } else {
    :tile(id, claimed.int_at("tile"))
  }
}

// Sends a report or a verdict. `region` is JSON, so that a test can send a malformed one.
pub fn answer(worker: TestClient, job: Job, boxes: [Drawn], region: Str? = none) -> Reply {
  path = match job {
    :tile(id, tile) => "/pictures/{id}/tiles/{tile}/report"
    :dispute(id, dispute) => "/pictures/{id}/disputes/{dispute}/verdict"
  }

  named = if region is some(value) { "\"region\":{value}," } else { "" }
  worker.post(path, "\{{named}\"boxes\":{boxes_json(boxes)}}")
}

// A refusal's status and code.
pub fn error_in(reply: Reply) -> (Int, Text) { (reply.status(), reply.text_at("error")) }

// Claims the next tile, which has to be this one, and reports these boxes.
pub fn label(labeler: TestClient, id: Str, tile: Int, boxes: [Drawn]) {
  expect claim_tile(labeler).int_at("tile") == tile
  expect answer(labeler, :tile(id, tile), boxes).status() == 204
}

// Makes a picture's last report, in its first tile.
pub fn label_last(manager: TestClient, labeler: TestClient, id: Str, boxes: [Drawn]) {
  label(labeler, id, 0, boxes)
  wait_for_matching(manager, id)
}

// Claims the next dispute, and draws these apples in it. `about` is the box that it has to be
// about.
pub fn review(reviewer: TestClient, apples: [Drawn], about: Drawn? = none) {
  claimed = claim_dispute(reviewer)
  if about is some(box) {
    expect claimed.json_at("drawings.0.boxes") == boxes_json([box])
  }

  expect answer(reviewer, job_in(claimed), apples).status() == 204
}

// Adds a picture of one tile, in which the team's Ann and Bo report these boxes.
pub fn matched_picture(manager: TestClient, ann: [Drawn], bo: [Drawn], name: Str = "a") -> Text {
  id = add_picture(manager, name: name)
  label(log_in("ann"), id, 0, ann)
  label_last(manager, log_in("bo"), id, bo)
  id
}

// --- Tiles, worked out apart from the server ---

// Where each tile starts along one side, and how long it is.
pub fn cuts(side: Int, tile_size: Int, overlap: Int) -> List<(Int, Int)> {
  var found = List<(Int, Int)>(), start = 0
  while start + tile_size < side {
    found.push((start, tile_size))
    start += tile_size - overlap
  }

  found + [(start, side - start)]
}
