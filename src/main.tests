// These tests run the real server on a simulated network, disk and clock.
import json
import random
import tasks
import server/access_test { Customer }
import server/request_search
import server/scenarios { TestClient }
import ./scenes/steps {
  Drawn, Team, add_picture, agreed, answer, box_json, box_of, boxes_json, change_password,
  claim_dispute, claim_tile, correct, crash_and_restart, cuts, error_in, grades_of, hire, id_of,
  ids_in, is_paused, job_in, label, label_last, labeler_names, log_in, matched_picture, p, pause,
  pictures_of, post_picture, post_rejection, post_worker, r, refused_correction, reject, resume,
  review, status_of, tally_of, tiles_left, url_of, wait_for_matching, with_key, with_server,
  with_team,
}

with scenarios

table Kind | field: Str | places: Int {
  tiles    | "tile"     | 2
  disputes | "dispute"  | 1
}

data Work { kind: Kind, picture: Text, number: Int }

// The rules for claims, pauses and rejections, as plain lists. Each picture has two tiles, and each
// report has a box that nobody else drew, which makes four disputes. Every verdict has no boxes.
data Board {
  pictures: List<Text>,
  paused: Set<Text> = Set(),
  holds: List<(Work, Text)> = [],
  done: List<(Work, Text)> = [],
  rejected: List<(Text, Text)> = [],    // each picture and labeler
  thrown_out: List<(Work, Text)> = [],  // the reports that were rejected
  set_aside: List<(Work, Text)> = [],   // the reports whose box had a verdict at a rejection
  evidence: List<Text> = [],            // a rejected labeler, for each grade that they keep
}

// A matched picture's reports, in the order of the disputes about their boxes.
fn Board.reports(self, picture: Str) -> List<(Work, Text)> {
  @done
    .filter(entry => entry.0.kind == :tiles and entry.0.picture == picture)
    .sorted_by(entry => (entry.0.number, entry.1[..]))
}

// The reports whose box has a verdict.
fn Board.graded(self, picture: Str) -> List<(Work, Text)> {
  reports = @reports(picture)
  @done
    .filter(entry => entry.0.kind == :disputes and entry.0.picture == picture)
    .map(entry => reports[entry.0.number])
}

fn Board.reject(edit self, manager: TestClient, id: Text, name: Text) {
  theirs = @reports(id).filter(entry => entry.1 == name)
  if theirs.is_empty() {
    expect error_in(post_rejection(manager, id, id_of(manager, name))) == (409, "nothing_to_reject")
  } else {
    _ = reject(manager, id, name)
    graded = @graded(id)
    @set_aside.extend(graded)
    @evidence.append(graded.map(entry => entry.1).filter(labeler => labeler == name))
    @done.retain(entry => entry.0.picture != id or (entry.0.kind == :tiles and entry.1 != name))
    @holds.retain(hold => hold.0.picture != id or (hold.0.kind == :tiles and hold.1 != name))
    @rejected.push((id, name))
    @thrown_out.extend(theirs)
  }

  @check_progress(manager)
}

fn Board.settle_again(edit self, picture: Text) {
  if not @unfinished(:tiles, picture).is_empty() { return }
  for number, report in @reports(picture) {
    if @set_aside.has(report) {
      @done.push((Work { kind: :disputes, picture, number }, "earlier"))
    }
  }

  @set_aside.retain(entry => entry.0.picture != picture)
}

fn Board.check_labeler(self, manager: TestClient, name: Text) {
  rejected = @thrown_out.count(entry => entry.1 == name)
  extra = @pictures.sum(id => @graded(id).count(entry => entry.1 == name))
    + @evidence.count(labeler => labeler == name)
  tally = tally_of(manager, name)
  expect tally.int_at("tiles") == @done.count(entry => entry.1 == name) + rejected
  expect tally.int_at("rejected_tiles") == rejected
  expect grades_of(manager, name) == if extra == 0 { "0 good" } else { "0 good, {extra} extra" }
  expect ids_in(pictures_of(manager, name))
    == @pictures.filter(id => @reports(id).any(entry => entry.1 == name))
}

fn Board.times_done(self, work: Work) -> Int { @done.count(entry => entry.0 == work) }

fn Board.unfinished(self, kind: Kind, picture: Str) -> List<Work> {
  if kind == :disputes and not @unfinished(:tiles, picture).is_empty() { return [] }
  List
    .filled_by(if kind == :tiles { 2 } else { 4 }, number => Work { kind, picture, number })
    .filter(work => @times_done(work) < kind.places)
}

// The jobs that a claim may return. Which of the started ones it picks is left open.
fn Board.choices(self, kind: Kind, worker: Text) -> List<Work> {
  if @holds.first_where(hold => hold.1 == worker) is some(hold) { return [hold.0] }
  free = @pictures
    .filter(id => not @paused.has(id) and not @rejected.has((id, worker)))
    .flat_map(id => @unfinished(kind, id))
    .filter(work => not @done.has((work, worker)))
    .filter(work => @times_done(work) + @holds.count(hold => hold.0 == work) < kind.places)
  started = free.filter(work => @times_done(work) > 0)
  if started.is_empty() { copy free.first_items(1) } else { started }
}

// `last` is the job that they were last given, which they may have lost since.
data Worker { name: Text, client: TestClient, kind: Kind, last: Work? = none }

fn Board.claim(edit self, edit worker: Worker) -> Bool {
  choices = @choices(worker.kind, worker.name)
  claimed = worker.client.post("/{worker.kind.name}/claim", "")
  expect claimed.status() == if choices.is_empty() { 204 } else { 200 }
  if choices.is_empty() { return false }

  number = claimed.int_at(worker.kind.field)
  work = Work { kind: worker.kind, picture: claimed.text_at("picture"), number }
  expect choices.has(work)
  if work.kind == :disputes {
    (tile, labeler) = @reports(work.picture)[number]
    (x, y, width, height) = box_of(labeler)
    expect claimed.json_at("drawings.0.boxes")
      == boxes_json([(448 * tile.number + x, y, width, height)])
  }

  @holds.push_unique((work, worker.name))
  worker.last = work
  true
}

fn Board.answer(edit self, manager: TestClient, worker: Worker) {
  work = worker.last else return
  reply = match work.kind {
    :tiles => answer(worker.client, :tile(work.picture, work.number), [box_of(worker.name)])
    :disputes => answer(worker.client, :dispute(work.picture, work.number), [])
  }

  if @holds.find((work, worker.name)) is some(at) {
    expect reply.status() == 204
    @done.push(@holds.remove(at))
    wait_for_matching(manager, work.picture)
    @settle_again(work.picture)
  } else {
    expect error_in(reply) == (409, "not_held")
  }
}

fn Board.set_paused(edit self, manager: TestClient, id: Text, wanted: Bool) {
  if wanted {
    expect pause(manager, id).status() == 204
    @paused.add(id)
    @holds.retain(hold => hold.0.picture != id)
  } else {
    expect resume(manager, id).status() == 204
    @paused.retain(other => other != id)
  }

  @check_progress(manager)
}

fn Board.check_progress(self, manager: TestClient) {
  list = manager.get("/pictures")
  for at, id in @pictures {
    (tiles, disputes) = (@unfinished(:tiles, id).size, @unfinished(:disputes, id).size)
    expect list.json_at("items.{at}.is_paused") == "{@paused.has(id)}"
    expect list.int_at("items.{at}.tiles_left") == tiles
    expect list.int_at("items.{at}.disputes_left") == disputes
    expect list.text_at("items.{at}.status")
      == if tiles > 0 { "labeling" } else if disputes > 0 { "reviewing" } else { "done" }
    expect manager.get("/pictures/{id}/boxes").json_at("picture") == list.json_at("items.{at}")
  }
}

fn Board.finish(edit self, manager: TestClient, edit workers: List<Worker>) {
  for edit worker in workers {
    while @claim(edit worker) { @answer(manager, worker) }
  }

  expect @pictures.all(id => status_of(manager, id) == "done")
  for labeler in labeler_names { @check_labeler(manager, labeler) }
}

test "whatever is paused or rejected, everyone gets just the right jobs, and no other work is lost" {
  set_time_limit(5m)
  seed = each(0..12)
  with_team(Team { meg, ann, bo, cy, di, rex } => {
    clients = [ann, bo, cy, di, rex, hire(meg, "sue", "reviewer")]
    var rng = random.new(u64(seed)), workers = List<Worker>()
    for at, name in labeler_names + ["rex", "sue"] {
      workers.push(Worker {
        name,
        client: clients[at],
        kind: if at < 4 { :tiles } else { :disputes },
      })
    }

    var board = Board { pictures: List.filled_by(4, at => add_picture(meg, 900, 400 + at, "{at}")) }
    for _ in 0..300 {
      edit worker = workers[rng.below(6)]
      match rng.below(42) {
        0 => crash_and_restart()
        1..=8 => board.set_paused(meg, copy board.pictures[rng.below(4)], rng.below(2) == 0)
        9..=10 => {
          expect worker.client.delete("/{worker.kind.name}/claim").status() == 204
          board.holds.retain(hold => hold.1 != worker.name)
        }
        11..=24 => board.answer(meg, worker)
        25..=26 => {
          // Two labelers have to be left, to finish the picture.
          (id, name) = (copy board.pictures[rng.below(4)], labeler_names[rng.below(4)])
          if board.rejected.count(entry => entry.0 == id) < 2 { board.reject(meg, id, name) }
          for labeler in labeler_names { board.check_labeler(meg, labeler) }
        }
        else => _ = board.claim(edit worker)
      }
    }

    // Once everything is resumed, it all gets done, and each report has counted once. So it does
    // after a rejection in each finished picture that can spare a labeler.
    for id in copy board.pictures { board.set_paused(meg, id, false) }
    board.finish(meg, edit workers)
    for id in copy board.pictures {
      if board.rejected.count(entry => entry.0 == id) == 2 { continue }
      board.reject(meg, id, board.reports(id)[rng.below(4)].1)
    }

    board.finish(meg, edit workers)
  })
}

fn url_json(url: Str) -> Text { json.object().put("url", url).finish() }

test "a new URL takes nobody's job, and later claims give it" {
  with_team(Team { meg, ann, bo, rex, .. } => {
    id = add_picture(meg)
    expect claim_tile(ann).text_at("url") == url_of("a")
    expect correct(meg, id, url_json(url_of("b"))).text_at("url") == url_of("b")
    renewal = claim_tile(ann)
    expect renewal.int_at("tile") == 0 and renewal.text_at("url") == url_of("b")
    expect answer(ann, :tile(id, 0), [p]).status() == 204
    label_last(meg, bo, id, [])

    claimed = claim_dispute(rex)
    expect claimed.text_at("url") == url_of("b")
    _ = correct(meg, id, url_json(url_of("c")))
    expect answer(rex, job_in(claimed), [p]).status() == 204 and status_of(meg, id) == "done"
  })
}

test "a correction frees the old URL, and can't take another picture's" {
  with_team(Team { meg, .. } => {
    (a, b) = (add_picture(meg), add_picture(meg, name: "b"))
    taken = json.object().put("url", url_of("a")).put("width", 900).finish()
    expect refused_correction(meg, b, taken) == (409, "duplicate_url")
    added = meg.get("/pictures/{a}").body
    for body in [url_json(url_of("a")), `{}`] { expect correct(meg, a, body).body == added }

    _ = correct(meg, a, url_json(url_of("c")))
    expect post_picture(meg, url_of("a"), 500, 400).status() == 201
    expect error_in(post_picture(meg, url_of("c"), 500, 400)) == (409, "duplicate_url")
  })
}

test "only a manager corrects a picture, and not once it's withdrawn" {
  with_team(Team { meg, ann, rex, .. } => {
    id = add_picture(meg)
    for worker in [ann, rex] {
      expect worker.patch("/pictures/{id}", url_json(url_of("b"))).status() == 403
    }

    expect meg.delete("/pictures/{id}").status() == 204
    expect refused_correction(meg, id, url_json(url_of("b"))).0 == 404
  })
}

test "a picture whose sides are swapped back keeps its place, and gets the right tiles" {
  with_team(Team { meg, ann, .. } => {
    (a, b) = (add_picture(meg, 900, 400), add_picture(meg, name: "b"))
    now = correct(meg, a, `{"width":400,"height":900}`)
    expect now.text_at("id") == a and now.text_at("url") == url_of("a")
    expect now.int_at("tiles") == 2 and now.int_at("tiles_left") == 2
    expect ids_in(meg.get("/pictures")) == [a, b]
    for tile, region in [(0, 0, 400, 512), (0, 448, 400, 452)] {
      claimed = claim_tile(ann)
      expect claimed.text_at("picture") == a and claimed.json_at("region") == box_json(region)
      expect claimed.int_at("tile") == tile and answer(ann, :tile(a, tile), []).status() == 204
    }
  })
}

test "a correction adds or removes tiles, and outlasts a restart" {
  with_team(Team { meg, ann, bo, .. } => {
    id = add_picture(meg)
    small = correct(meg, id, `{"tile_size":256}`)
    expect ["tiles", "tiles_left", "overlap"].map(field => small.int_at(field)) == [6, 6, 64]
    crash_and_restart()
    expect meg.get("/pictures/{id}").body == small.body

    large = correct(meg, id, `{"tile_size":512}`)
    expect large.int_at("tiles") == 1 and large.int_at("tiles_left") == 1
    label(ann, id, 0, [p])
    label_last(meg, bo, id, [p])
    expect status_of(meg, id) == "done" and agreed(meg, id) == [p]
  })
}

test "a labeled picture gets a new URL along with the size that it has, and stays paused" {
  with_team(Team { meg, rex, .. } => {
    id = matched_picture(meg, [p], [])
    expect pause(meg, id).status() == 204
    body = json.object().put("url", url_of("b")).put("width", 500).put("height", 400).finish()
    now = correct(meg, id, body)
    expect now.text_at("status") == "reviewing" and now.int_at("disputes_left") == 1
    expect is_paused(meg, id) and claim_dispute(rex).status() == 204
    expect resume(meg, id).status() == 204 and claim_dispute(rex).text_at("url") == url_of("b")
  })
}

test "the corrected values are checked together" {
  with_team(Team { meg, .. } => {
    id = add_picture(meg)
    narrow = json.object().put("url", url_of("b")).put("tile_size", 100).finish()
    expect refused_correction(meg, id, narrow) == (400, "bad_overlap")
    expect refused_correction(meg, id, `{"width":100000,"height":900}`) == (400, "too_many_tiles")
    for body in [`{"width":0}`, url_json("ftp://example.com/a.jpg"), "", "[]", "null", "\{"] {
      expect refused_correction(meg, id, body).0 == 400
    }

    expect correct(meg, id, `{"tile_size":100,"overlap":50}`).int_at("tiles") == 63
  })
}

test "a correction is refused just as adding the picture would be" {
  with_team(Team { meg, .. } => {
    id = add_picture(meg)
    _ = add_picture(meg, name: "b")
    good = [("url", json.quote(url_of("c"))), ("width", "500"), ("height", "400")]
    for (field, value) in [
      ("url", json.quote(url_of("b"))),
      ("url", json.quote("https://example.com/" + "a".repeat(1_981))),
      ("url", `""`),
      ("url", "null"),
      ("width", "100001"),
      ("width", "1.5"),
      ("width", `"500"`),
      ("width", "\{}"),
      ("height", "null"),
      ("tile_size", "63"),
      ("tile_size", "127"),
      ("tile_size", "null"),
      ("overlap", "15"),
      ("overlap", "257"),
      ("overlap", "null"),
      ("is_paused", "true"),
      ("is_paused", "null"),
    ] {
      wrong = "{json.quote(field)}:{value}"
      others = good.filter(pair => pair.0 != field).map(pair => "{json.quote(pair.0)}:{pair.1}")
      added = meg.post("/pictures", "\{{others.join(",")},{wrong}}")
      expect refused_correction(meg, id, "\{{wrong}}") == error_in(added)
    }
  })
}

test "no correction moves a tile that has a report, until the report is rejected" {
  status = each("labeling", "reviewing", "done")
  with_team(Team { meg, ann, bo, cy, .. } => {
    id = add_picture(meg)
    label(ann, id, 0, [p])
    if status != "labeling" {
      label_last(meg, bo, id, if status == "done" { [p] } else { [] })
    }

    expect status_of(meg, id) == status
    swapped = json.object().put("url", url_of("b")).put("width", 400).put("height", 500).finish()
    for body in [swapped[..], `{"width":499}`, `{"height":900}`, `{"tile_size":256}`] {
      expect refused_correction(meg, id, body) == (409, "already_labeled")
    }

    // The only tile is the whole picture either way.
    expect correct(meg, id, `{"tile_size":1024,"overlap":16}`).text_at("status") == status

    if status != "labeling" { _ = reject(meg, id, "bo") }
    _ = reject(meg, id, "ann")
    expect correct(meg, id, swapped).int_at("tiles_left") == 1
    expect claim_tile(ann).status() == 204
    expect claim_tile(cy).json_at("region") == box_json((0, 0, 400, 500))
  })
}

test "a tile that stays keeps its report and its holder, and one that moves is taken back" {
  with_team(Team { meg, ann, bo, .. } => {
    id = add_picture(meg, 900, 600)
    label(ann, id, 0, [p])
    expect [bo, with_key(ann)].map(labeler => claim_tile(labeler).int_at("tile")) == [0, 1]
    expect correct(meg, id, `{"width":600,"height":900}`).int_at("tiles_left") == 4

    // Repeating the old claim doesn't get the tile back.
    expect claim_tile(with_key(ann)).json_at("region") == box_json((448, 0, 452, 512))
    expect error_in(answer(ann, :tile(id, 1), [p])) == (409, "not_held")
    expect claim_tile(ann).json_at("region") == box_json((448, 0, 152, 512))

    expect answer(bo, :tile(id, 0), [p]).status() == 204
    for labeler in [ann, bo] {
      for tile in 1..4 {
        label(labeler, id, tile, if tile == 3 { [r] } else { [] })
      }
    }

    wait_for_matching(meg, id)
    expect status_of(meg, id) == "done"
      and agreed(meg, id) == [(100, 50, 50, 50), (548, 698, 50, 50)]
  })
}

test "a picture that loses its last unfinished tile is matched, and then gets no more" {
  with_team(Team { meg, ann, bo, .. } => {
    id = add_picture(meg, 900, 400)
    for labeler in [ann, bo] { label(labeler, id, 0, [p]) }
    expect claim_tile(ann).int_at("tile") == 1
    expect meg.patch("/pictures/{id}", `{"width":512}`).text_at("status") == "matching"
    expect error_in(answer(ann, :tile(id, 1), [])) == (409, "not_held")
    wait_for_matching(meg, id)
    expect status_of(meg, id) == "done" and agreed(meg, id) == [p]
    expect refused_correction(meg, id, `{"width":900}`) == (409, "already_labeled")
  })
}

// The rules for correcting a size, as plain lists. A tile is its number and its region.
data Sheet {
  id: Text,
  values: Map<Text, Int>,
  holds: List<((Int, Drawn), Int)> = [],  // each tile and labeler
  reports: List<((Int, Drawn), Int)> = [],
}

fn tiles_for(values: Map<Text, Int>) -> List<(Int, Drawn)> {
  (tile_size, overlap) = (values["tile_size"], values["overlap"])
  var tiles = List<(Int, Drawn)>()
  for (y, height) in cuts(values["height"], tile_size, overlap) {
    for (x, width) in cuts(values["width"], tile_size, overlap) {
      tiles.push((tiles.size, (x, y, width, height)))
    }
  }

  tiles
}

fn Sheet.tiles_left(self) -> Int {
  tiles_for(@values).count(tile => @reports.count(report => report.0 == tile) < 2)
}

fn Sheet.correct(edit self, manager: TestClient, field: Text, value: Int) {
  var values = copy @values
  values[field] = value
  body = json.object().put(field, value).finish()
  if 2 * values["overlap"] > values["tile_size"] {
    expect refused_correction(manager, @id, body) == (400, "bad_overlap")
    return
  }

  tiles = tiles_for(values)
  loses_work = @reports.any(report => not tiles.has(report.0))
  if loses_work or (@tiles_left() == 0 and tiles != tiles_for(@values)) {
    expect refused_correction(manager, @id, body) == (409, "already_labeled")
    return
  }

  reply = manager.patch("/pictures/{@id}", body)
  @values = values
  @holds.retain(hold => tiles.has(hold.0))
  expect reply.int_at("tiles") == tiles.size and reply.int_at("tiles_left") == @tiles_left()
  for name, wanted in @values { expect reply.int_at(name) == wanted }
}

fn Sheet.claim(edit self, labeler: TestClient, who: Int) -> (Int, Drawn)? {
  held = @holds.filter(hold => hold.1 == who).map(hold => hold.0)
  free = tiles_for(@values).filter(tile => {
    not @reports.has((tile, who)) and (@reports + @holds).count(entry => entry.0 == tile) < 2
  })

  choices = if held.is_empty() { free } else { held }
  claimed = claim_tile(labeler)
  expect claimed.status() == if choices.is_empty() { 204 } else { 200 }
  if choices.is_empty() { return none }
  tile =
    choices.first_where(choice => choice.0 == claimed.int_at("tile")) else panic("it's not theirs")
  expect claimed.json_at("region") == box_json(tile.1)
  @holds.push_unique((tile, who))
  tile
}

// A pixel that nobody else marks, so each report makes one dispute.
fn pixel_of(who: Int, x: Int = 0, y: Int = 0) -> Drawn { (x + 5 + 2 * who, y + 5, 1, 1) }

// Those tools may renew a claim while their labeler draws. The other has to go by its latest.
fn names_region(who: Int) -> Bool { who < 2 }

fn Sheet.report(edit self, labeler: TestClient, who: Int, tile: (Int, Drawn)) {
  region: Text? = if names_region(who) { box_json(tile.1) } else { none }
  reply = answer(labeler, :tile(@id, tile.0), [pixel_of(who)], region)
  if @holds.find((tile, who)) is some(at) {
    expect reply.status() == 204
    @reports.push(@holds.remove(at))
  } else if @holds.any(((held, holder)) => held.0 == tile.0 and holder == who) {
    expect error_in(reply) == (409, "wrong_region")
  } else {
    expect error_in(reply) == (409, "not_held")
  }
}

test "whatever is corrected, each box ends up just where its labeler was sent to draw it" {
  set_time_limit(5m)
  seed = each(0..30)
  with_team(Team { meg, ann, bo, cy, rex, .. } => {
    choices: List<(Text, List<Int>)> = [
      ("width", [64, 100, 112, 160]),
      ("height", [64, 100, 112]),
      ("tile_size", [64, 112, 200]),
      ("overlap", [16, 32, 40]),
    ]

    body = `{"url":"https://example.com/a.jpg","width":112,"height":64,"tile_size":64,"overlap":16}`
    var sheet = Sheet {
      id: meg.post("/pictures", body).text_at("id"),
      values: Map.of_pairs([("width", 112), ("height", 64), ("tile_size", 64), ("overlap", 16)]),
    }

    labelers = [ann, bo, cy]
    var rng = random.new(u64(seed)), last = Map<Int, (Int, Drawn)>()
    for _ in 0..80 {
      who = rng.below(3)
      match rng.below(4) {
        0 => if sheet.claim(labelers[who], who) is some(tile) { last[who] = tile }
        1 => if last.get(who) is some(tile) {
          if names_region(who) and rng.chance(0.5) { _ = sheet.claim(labelers[who], who) }
          sheet.report(labelers[who], who, tile)
        }
        else => {
          (field, values) = choices[rng.below(4)]
          sheet.correct(meg, field, values[rng.below(values.size)])
        }
      }

      wait_for_matching(meg, sheet.id)
    }

    for who, labeler in labelers {
      while sheet.claim(labeler, who) is some(tile) { sheet.report(labeler, who, tile) }
    }

    wait_for_matching(meg, sheet.id)
    var shown = List<(Text, Text)>()
    while status_of(meg, sheet.id) != "done" {
      claimed = claim_dispute(rex)
      shown.push((claimed.json_at("drawings.0.tile"), claimed.json_at("drawings.0.boxes")))
      expect answer(rex, job_in(claimed), []).status() == 204
    }

    drawn = sheet.reports.map((((_, region), who)) => {
      (box_json(region), boxes_json([pixel_of(who, region.0, region.1)]))
    })

    expect sheet.tiles_left() == 0 and shown.sorted() == drawn.sorted()
  })
}

test "whatever fails, a correction and a report at once save one of them whole, or neither" {
  set_time_limit(5m)
  with_team(Team { meg, ann, .. } => {
    id = add_picture(meg)
    expect claim_tile(ann).status() == 200
    body = json.object().put("url", url_of("b")).put("tile_size", 256).finish()
    replies = simulate(() => tasks.map_index(2, at => {
      if at == 0 { meg.patch("/pictures/{id}", body) } else { answer(ann, :tile(id, 0), [p]) }
    }))

    now = meg.get("/pictures/{id}")
    is_corrected = now.text_at("url") == url_of("b")
    expect ["tile_size", "tiles_left"].map(field => now.int_at(field))
      == if is_corrected { [256, 6] } else { [512, 1] }

    is_reported = not ids_in(pictures_of(meg, "ann")).is_empty()
    expect not (is_corrected and is_reported)
    if replies[0].end is :status(200) or replies[1].end is :status(409) { expect is_corrected }
    if replies[1].end is :status(204) or replies[0].end is :status(409) { expect is_reported }
    expect post_picture(meg, url_of("a"), 500, 400).status() == if is_corrected { 201 } else { 409 }
  })
}

test "a picture is matched once, even if it's corrected as its last report comes" {
  set_time_limit(5m)
  with_team(Team { meg, ann, bo, .. } => {
    id = add_picture(meg)
    label(ann, id, 0, [p])
    expect claim_tile(bo).status() == 200
    simulate(only: [], () => {
      statuses = tasks.map_index(2, at => {
        if at == 0 { return [answer(bo, :tile(id, 0), [p]).status()] }
        [600, 700].map(size => meg.patch("/pictures/{id}", "\{\"tile_size\":{size}}").status())
      })

      expect statuses == [[204], [200, 200]]
      wait_for_matching(meg, id)
    })

    expect agreed(meg, id) == [p] and grades_of(meg, "ann") == "1 good"
  })
}

test "of two corrections and a new picture that want one URL at once, one gets it" {
  with_team(Team { meg, .. } => {
    ids = [add_picture(meg), add_picture(meg, name: "b")]
    replies = simulate(only: [], () => tasks.map_index(3, at => {
      if at < 2 {
        meg.patch("/pictures/{ids[at]}", url_json(url_of("c")))
      } else {
        post_picture(meg, url_of("c"), 1, 1)
      }
    }))

    expect replies.count(reply => reply.contains("duplicate_url")) == 2
    expect meg.get("/pictures").body.count(url_of("c")) == 1
  })
}

test "two corrections at once both count, unless they don't go together" {
  overlap = each(32, 65)
  with_team(Team { meg, .. } => {
    id = add_picture(meg)
    bodies = [`{"tile_size":128}`, json.object().put("overlap", overlap).finish()]
    statuses = simulate(only: [], () => {
      tasks.map_index(2, at => meg.patch("/pictures/{id}", bodies[at]).status())
    })

    expect statuses.sorted() == [200, if overlap == 65 { 400 } else { 200 }]
    now = meg.get("/pictures/{id}")
    expect now.int_at("tile_size") == if statuses[0] == 200 { 128 } else { 512 }
    expect now.int_at("overlap") == if statuses[1] == 200 { overlap } else { 64 }
    expect now.int_at("tiles_left") == now.int_at("tiles")
  })
}

// Takes a picture through every stage, and leaves a tile and a dispute held. The two tests below
// find each route by themselves, and copy these requests.
fn set_up_team(name: Str) -> Customer {
  meg = log_in("meg")
  boss = hire(meg, "{name}-boss", "manager")
  rex = hire(boss, "{name}-rex", "reviewer")
  labelers = [hire(boss, "{name}-ann", "labeler"), hire(boss, "{name}-bo", "labeler")]
  id = add_picture(boss, 400, 300, name)
  for at, labeler in labelers {
    job = job_in(claim_tile(labeler))
    boxes = [(10, 10, 40, 40), (100 + 100 * at, 0, 40, 40)]
    _ = answer(labeler, job, boxes)
  }

  wait_for_matching(boss, id)
  review(rex, [(100, 0, 140, 20), (100, 20, 140, 20)])
  _ = claim_dispute(rex)

  spoiled = add_picture(boss, name: "{name}-spoiled")
  careless = claim_tile(labelers[1])  // This may be of an earlier team's picture.
  _ = answer(labelers[1], job_in(careless), [])
  expect post_rejection(boss, careless.text_at("picture"), id_of(boss, "{name}-bo")).status() == 200
  expect boss.delete("/pictures/{spoiled}").status() == 204

  next = json.object().put("url", url_of("{name}-next")).put("tile_size", 400)
  next_id = boss.post("/pictures", next.put("width", 400).put("height", 300).finish()).text_at("id")
  moved = json.object().put("url", url_of("{name}-moved")).put("height", 350)
  _ = boss.patch("/pictures/{next_id}", moved.put("tile_size", 500).finish())
  spare = post_worker(boss, "{name}-spare", "labeler").text_at("id")
  _ = boss.put("/workers/{spare}/password", `{"password":"another one"}`)
  leaver = hire(boss, "{name}-leaver", "reviewer")
  _ = change_password(leaver, "{name}-leaver password", "another one")
  for labeler in labelers { _ = claim_tile(labeler) }
  Customer {
    people: [boss, rex, labelers[0], labelers[1]],
    refused: [
      (
        labelers[0],
        "/* except /tiles/claim /pictures/:id/tiles/:tile/report /login /logout /password /healthz",
      ),
      (
        rex,
        "/* except /disputes/claim /pictures/:id/disputes/:dispute/verdict /login /logout /password /healthz",
      ),
      (boss, "/tiles/claim"),
      (boss, "/pictures/:id/tiles/:tile/report"),
    ],
  }
}

test "each role is refused by every route but its own" {
  set_time_limit(5m)
  access_test.run(with_server, set_up_team, [:shared("/*")])
}

test "no sequence of requests breaks a rule or causes a panic" (seed: request_search.Seed) {
  set_time_limit(5m)
  request_search.run(with_server, seed, set_up_team)
}
