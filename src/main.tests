// These tests run the real server on a simulated network, disk and clock.
import json
import random
import server/access_test { Customer }
import server/request_search
import server/scenarios { TestClient }
import ./scenes/steps {
  Drawn, Team, add_picture, answer, box_json, box_of, boxes_json, change_password, claim_dispute,
  claim_tile, crash_and_restart, cuts, error_in, grades_of, hire, id_of, ids_in, job_in,
  labeler_names, log_in, pause, pictures_of, post_rejection, post_worker, refused_correction,
  reject, resume, review, status_of, tally_of, tiles_left, url_of, wait_for_matching, with_server,
  with_team,
}

with scenarios

table Kind | field: Str | places: Int {
  tiles    | "tile"     | 2
  disputes | "dispute"  | 1
}

data Work { kind: Kind, picture: Text, number: Int }

// The rules for claims, pauses and rejections, as plain lists. Each picture has two tiles, and each
// report has a box that nobody else drew, which makes four disputes. Every verdict has no boxes.
data Board {
  pictures: List<Text>,
  paused: Set<Text> = Set(),
  holds: List<(Work, Text)> = [],
  done: List<(Work, Text)> = [],
  rejected: List<(Text, Text)> = [],    // each picture and labeler
  thrown_out: List<(Work, Text)> = [],  // the reports that were rejected
  set_aside: List<(Work, Text)> = [],   // the reports whose box had a verdict at a rejection
  evidence: List<Text> = [],            // a rejected labeler, for each grade that they keep
}

// A matched picture's reports, in the order of the disputes about their boxes.
fn Board.reports(self, picture: Str) -> List<(Work, Text)> {
  @done
    .filter(entry => entry.0.kind == :tiles and entry.0.picture == picture)
    .sorted_by(entry => (entry.0.number, entry.1[..]))
}

// The reports whose box has a verdict.
fn Board.graded(self, picture: Str) -> List<(Work, Text)> {
  reports = @reports(picture)
  @done
    .filter(entry => entry.0.kind == :disputes and entry.0.picture == picture)
    .map(entry => reports[entry.0.number])
}

fn Board.reject(edit self, manager: TestClient, id: Text, name: Text) {
  theirs = @reports(id).filter(entry => entry.1 == name)
  if theirs.is_empty() {
    expect error_in(post_rejection(manager, id, id_of(manager, name))) == (409, "nothing_to_reject")
  } else {
    _ = reject(manager, id, name)
    graded = @graded(id)
    @set_aside.extend(graded)
    @evidence.append(graded.map(entry => entry.1).filter(labeler => labeler == name))
    @done.retain(entry => entry.0.picture != id or (entry.0.kind == :tiles and entry.1 != name))
    @holds.retain(hold => hold.0.picture != id or (hold.0.kind == :tiles and hold.1 != name))
    @rejected.push((id, name))
    @thrown_out.extend(theirs)
  }

  @check_progress(manager)
}

fn Board.settle_again(edit self, picture: Text) {
  if not @unfinished(:tiles, picture).is_empty() { return }
  for number, report in @reports(picture) {
    if @set_aside.has(report) {
      @done.push((Work { kind: :disputes, picture, number }, "earlier"))
    }
  }

  @set_aside.retain(entry => entry.0.picture != picture)
}

fn Board.check_labeler(self, manager: TestClient, name: Text) {
  rejected = @thrown_out.count(entry => entry.1 == name)
  extra = @pictures.sum(id => @graded(id).count(entry => entry.1 == name))
    + @evidence.count(labeler => labeler == name)
  tally = tally_of(manager, name)
  expect tally.int_at("tiles") == @done.count(entry => entry.1 == name) + rejected
  expect tally.int_at("rejected_tiles") == rejected
  expect grades_of(manager, name) == if extra == 0 { "0 good" } else { "0 good, {extra} extra" }
  expect ids_in(pictures_of(manager, name))
    == @pictures.filter(id => @reports(id).any(entry => entry.1 == name))
}

fn Board.times_done(self, work: Work) -> Int { @done.count(entry => entry.0 == work) }

fn Board.unfinished(self, kind: Kind, picture: Str) -> List<Work> {
  if kind == :disputes and not @unfinished(:tiles, picture).is_empty() { return [] }
  List
    .filled_by(if kind == :tiles { 2 } else { 4 }, number => Work { kind, picture, number })
    .filter(work => @times_done(work) < kind.places)
}

// The jobs that a claim may return. Which of the started ones it picks is left open.
fn Board.choices(self, kind: Kind, worker: Text) -> List<Work> {
  if @holds.first_where(hold => hold.1 == worker) is some(hold) { return [hold.0] }
  free = @pictures
    .filter(id => not @paused.has(id) and not @rejected.has((id, worker)))
    .flat_map(id => @unfinished(kind, id))
    .filter(work => not @done.has((work, worker)))
    .filter(work => @times_done(work) + @holds.count(hold => hold.0 == work) < kind.places)
  started = free.filter(work => @times_done(work) > 0)
  if started.is_empty() { copy free.first_items(1) } else { started }
}

// `last` is the job that they were last given, which they may have lost since.
data Worker { name: Text, client: TestClient, kind: Kind, last: Work? = none }

fn Board.claim(edit self, edit worker: Worker) -> Bool {
  choices = @choices(worker.kind, worker.name)
  claimed = worker.client.post("/{worker.kind.name}/claim", "")
  expect claimed.status() == if choices.is_empty() { 204 } else { 200 }
  if choices.is_empty() { return false }

  number = claimed.int_at(worker.kind.field)
  work = Work { kind: worker.kind, picture: claimed.text_at("picture"), number }
  expect choices.has(work)
  if work.kind == :disputes {
    (tile, labeler) = @reports(work.picture)[number]
    (x, y, width, height) = box_of(labeler)
    expect claimed.json_at("drawings.0.boxes")
      == boxes_json([(448 * tile.number + x, y, width, height)])
  }

  @holds.push_unique((work, worker.name))
  worker.last = work
  true
}

fn Board.answer(edit self, manager: TestClient, worker: Worker) {
  work = worker.last else return
  reply = match work.kind {
    :tiles => answer(worker.client, :tile(work.picture, work.number), [box_of(worker.name)])
    :disputes => answer(worker.client, :dispute(work.picture, work.number), [])
  }

  if @holds.find((work, worker.name)) is some(at) {
    expect reply.status() == 204
    @done.push(@holds.remove(at))
    wait_for_matching(manager, work.picture)
    @settle_again(work.picture)
  } else {
    expect error_in(reply) == (409, "not_held")
  }
}

fn Board.set_paused(edit self, manager: TestClient, id: Text, wanted: Bool) {
  if wanted {
    expect pause(manager, id).status() == 204
    @paused.add(id)
    @holds.retain(hold => hold.0.picture != id)
  } else {
    expect resume(manager, id).status() == 204
    @paused.retain(other => other != id)
  }

  @check_progress(manager)
}

fn Board.check_progress(self, manager: TestClient) {
  list = manager.get("/pictures")
  for at, id in @pictures {
    (tiles, disputes) = (@unfinished(:tiles, id).size, @unfinished(:disputes, id).size)
    expect list.json_at("items.{at}.is_paused") == "{@paused.has(id)}"
    expect list.int_at("items.{at}.tiles_left") == tiles
    expect list.int_at("items.{at}.disputes_left") == disputes
    expect list.text_at("items.{at}.status")
      == if tiles > 0 { "labeling" } else if disputes > 0 { "reviewing" } else { "done" }
    expect manager.get("/pictures/{id}/boxes").json_at("picture") == list.json_at("items.{at}")
  }
}

fn Board.finish(edit self, manager: TestClient, edit workers: List<Worker>) {
  for edit worker in workers {
    while @claim(edit worker) { @answer(manager, worker) }
  }

  expect @pictures.all(id => status_of(manager, id) == "done")
  for labeler in labeler_names { @check_labeler(manager, labeler) }
}

test "whatever is paused or rejected, everyone gets just the right jobs, and no other work is lost" {
  set_time_limit(5m)
  seed = each(0..12)
  with_team(Team { meg, ann, bo, cy, di, rex } => {
    clients = [ann, bo, cy, di, rex, hire(meg, "sue", "reviewer")]
    var rng = random.new(u64(seed)), workers = List<Worker>()
    for at, name in labeler_names + ["rex", "sue"] {
      workers.push(Worker {
        name,
        client: clients[at],
        kind: if at < 4 { :tiles } else { :disputes },
      })
    }

    var board = Board { pictures: List.filled_by(4, at => add_picture(meg, 900, 400 + at, "{at}")) }
    for _ in 0..300 {
      edit worker = workers[rng.below(6)]
      match rng.below(42) {
        0 => crash_and_restart()
        1..=8 => board.set_paused(meg, copy board.pictures[rng.below(4)], rng.below(2) == 0)
        9..=10 => {
          expect worker.client.delete("/{worker.kind.name}/claim").status() == 204
          board.holds.retain(hold => hold.1 != worker.name)
        }
        11..=24 => board.answer(meg, worker)
        25..=26 => {
          // Two labelers have to be left, to finish the picture.
          (id, name) = (copy board.pictures[rng.below(4)], labeler_names[rng.below(4)])
          if board.rejected.count(entry => entry.0 == id) < 2 { board.reject(meg, id, name) }
          for labeler in labeler_names { board.check_labeler(meg, labeler) }
        }
        else => _ = board.claim(edit worker)
      }
    }

    // Once everything is resumed, it all gets done, and each report has counted once. So it does
    // after a rejection in each finished picture that can spare a labeler.
    for id in copy board.pictures { board.set_paused(meg, id, false) }
    board.finish(meg, edit workers)
    for id in copy board.pictures {
      if board.rejected.count(entry => entry.0 == id) == 2 { continue }
      board.reject(meg, id, board.reports(id)[rng.below(4)].1)
    }

    board.finish(meg, edit workers)
  })
}

// The rules for correcting a size, as plain lists. A tile is its number and its region.
data Sheet {
  id: Text,
  values: Map<Text, Int>,
  holds: List<((Int, Drawn), Int)> = [],  // each tile and labeler
  reports: List<((Int, Drawn), Int)> = [],
}

fn tiles_for(values: Map<Text, Int>) -> List<(Int, Drawn)> {
  (tile_size, overlap) = (values["tile_size"], values["overlap"])
  var tiles = List<(Int, Drawn)>()
  for (y, height) in cuts(values["height"], tile_size, overlap) {
    for (x, width) in cuts(values["width"], tile_size, overlap) {
      tiles.push((tiles.size, (x, y, width, height)))
    }
  }

  tiles
}

fn Sheet.tiles_left(self) -> Int {
  tiles_for(@values).count(tile => @reports.count(report => report.0 == tile) < 2)
}

fn Sheet.correct(edit self, manager: TestClient, field: Text, value: Int) {
  var values = copy @values
  values[field] = value
  body = json.object().put(field, value).finish()
  if 2 * values["overlap"] > values["tile_size"] {
    expect refused_correction(manager, @id, body) == (400, "bad_overlap")
    return
  }

  tiles = tiles_for(values)
  loses_work = @reports.any(report => not tiles.has(report.0))
  if loses_work or (@tiles_left() == 0 and tiles != tiles_for(@values)) {
    expect refused_correction(manager, @id, body) == (409, "already_labeled")
    return
  }

  reply = manager.patch("/pictures/{@id}", body)
  @values = values
  @holds.retain(hold => tiles.has(hold.0))
  expect reply.int_at("tiles") == tiles.size and reply.int_at("tiles_left") == @tiles_left()
  for name, wanted in @values { expect reply.int_at(name) == wanted }
}

fn Sheet.claim(edit self, labeler: TestClient, who: Int) -> (Int, Drawn)? {
  held = @holds.filter(hold => hold.1 == who).map(hold => hold.0)
  free = tiles_for(@values).filter(tile => {
    not @reports.has((tile, who)) and (@reports + @holds).count(entry => entry.0 == tile) < 2
  })

  choices = if held.is_empty() { free } else { held }
  claimed = claim_tile(labeler)
  expect claimed.status() == if choices.is_empty() { 204 } else { 200 }
  if choices.is_empty() { return none }
  tile =
    choices.first_where(choice => choice.0 == claimed.int_at("tile")) else panic("it's not theirs")
  expect claimed.json_at("region") == box_json(tile.1)
  @holds.push_unique((tile, who))
  tile
}

// A pixel that nobody else marks, so each report makes one dispute.
fn pixel_of(who: Int, x: Int = 0, y: Int = 0) -> Drawn { (x + 5 + 2 * who, y + 5, 1, 1) }

// Those tools may renew a claim while their labeler draws. The other has to go by its latest.
fn names_region(who: Int) -> Bool { who < 2 }

fn Sheet.report(edit self, labeler: TestClient, who: Int, tile: (Int, Drawn)) {
  region: Text? = if names_region(who) { box_json(tile.1) } else { none }
  reply = answer(labeler, :tile(@id, tile.0), [pixel_of(who)], region)
  if @holds.find((tile, who)) is some(at) {
    expect reply.status() == 204
    @reports.push(@holds.remove(at))
  } else if @holds.any(((held, holder)) => held.0 == tile.0 and holder == who) {
    expect error_in(reply) == (409, "wrong_region")
  } else {
    expect error_in(reply) == (409, "not_held")
  }
}

test "whatever is corrected, each box ends up just where its labeler was sent to draw it" {
  set_time_limit(5m)
  seed = each(0..30)
  with_team(Team { meg, ann, bo, cy, rex, .. } => {
    choices: List<(Text, List<Int>)> = [
      ("width", [64, 100, 112, 160]),
      ("height", [64, 100, 112]),
      ("tile_size", [64, 112, 200]),
      ("overlap", [16, 32, 40]),
    ]

    body = `{"url":"https://example.com/a.jpg","width":112,"height":64,"tile_size":64,"overlap":16}`
    var sheet = Sheet {
      id: meg.post("/pictures", body).text_at("id"),
      values: Map.of_pairs([("width", 112), ("height", 64), ("tile_size", 64), ("overlap", 16)]),
    }

    labelers = [ann, bo, cy]
    var rng = random.new(u64(seed)), last = Map<Int, (Int, Drawn)>()
    for _ in 0..80 {
      who = rng.below(3)
      match rng.below(4) {
        0 => if sheet.claim(labelers[who], who) is some(tile) { last[who] = tile }
        1 => if last.get(who) is some(tile) {
          if names_region(who) and rng.chance(0.5) { _ = sheet.claim(labelers[who], who) }
          sheet.report(labelers[who], who, tile)
        }
        else => {
          (field, values) = choices[rng.below(4)]
          sheet.correct(meg, field, values[rng.below(values.size)])
        }
      }

      wait_for_matching(meg, sheet.id)
    }

    for who, labeler in labelers {
      while sheet.claim(labeler, who) is some(tile) { sheet.report(labeler, who, tile) }
    }

    wait_for_matching(meg, sheet.id)
    var shown = List<(Text, Text)>()
    while status_of(meg, sheet.id) != "done" {
      claimed = claim_dispute(rex)
      shown.push((claimed.json_at("drawings.0.tile"), claimed.json_at("drawings.0.boxes")))
      expect answer(rex, job_in(claimed), []).status() == 204
    }

    drawn = sheet.reports.map((((_, region), who)) => {
      (box_json(region), boxes_json([pixel_of(who, region.0, region.1)]))
    })

    expect sheet.tiles_left() == 0 and shown.sorted() == drawn.sorted()
  })
}

// Takes a picture through every stage, and leaves a tile and a dispute held. The two tests below
// find each route by themselves, and copy these requests.
fn set_up_team(name: Str) -> Customer {
  meg = log_in("meg")
  boss = hire(meg, "{name}-boss", "manager")
  rex = hire(boss, "{name}-rex", "reviewer")
  labelers = [hire(boss, "{name}-ann", "labeler"), hire(boss, "{name}-bo", "labeler")]
  id = add_picture(boss, 400, 300, name)
  for at, labeler in labelers {
    job = job_in(claim_tile(labeler))
    boxes = [(10, 10, 40, 40), (100 + 100 * at, 0, 40, 40)]
    _ = answer(labeler, job, boxes)
  }

  wait_for_matching(boss, id)
  review(rex, [(100, 0, 140, 20), (100, 20, 140, 20)])
  _ = claim_dispute(rex)

  spoiled = add_picture(boss, name: "{name}-spoiled")
  careless = claim_tile(labelers[1])  // This may be of an earlier team's picture.
  _ = answer(labelers[1], job_in(careless), [])
  expect post_rejection(boss, careless.text_at("picture"), id_of(boss, "{name}-bo")).status() == 200
  expect boss.delete("/pictures/{spoiled}").status() == 204

  next = json.object().put("url", url_of("{name}-next")).put("tile_size", 400)
  next_id = boss.post("/pictures", next.put("width", 400).put("height", 300).finish()).text_at("id")
  moved = json.object().put("url", url_of("{name}-moved")).put("height", 350)
  _ = boss.patch("/pictures/{next_id}", moved.put("tile_size", 500).finish())
  spare = post_worker(boss, "{name}-spare", "labeler").text_at("id")
  _ = boss.put("/workers/{spare}/password", `{"password":"another one"}`)
  leaver = hire(boss, "{name}-leaver", "reviewer")
  _ = change_password(leaver, "{name}-leaver password", "another one")
  for labeler in labelers { _ = claim_tile(labeler) }
  Customer {
    people: [boss, rex, labelers[0], labelers[1]],
    refused: [
      (
        labelers[0],
        "/* except /tiles/claim /pictures/:id/tiles/:tile/report /login /logout /password /healthz",
      ),
      (
        rex,
        "/* except /disputes/claim /pictures/:id/disputes/:dispute/verdict /login /logout /password /healthz",
      ),
      (boss, "/tiles/claim"),
      (boss, "/pictures/:id/tiles/:tile/report"),
    ],
  }
}

test "each role is refused by every route but its own" {
  set_time_limit(5m)
  access_test.run(with_server, set_up_team, [:shared("/*")])
}

test "no sequence of requests breaks a rule or causes a panic" (seed: request_search.Seed) {
  set_time_limit(5m)
  request_search.run(with_server, seed, set_up_team)
}
