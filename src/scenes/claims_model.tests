// Random claims, answers, pauses and rejections are compared with a plain model. It has to stay
// apart from the real code, or one slip would change both.
import random
import server/scenarios { TestClient }
import ./steps {
  Team, add_picture, answer, box_of, boxes_json, crash_and_restart, error_in, grades_of, hire,
  id_of, ids_in, labeler_names, pause, pictures_of, post_rejection, reject, resume, status_of,
  tally_of, wait_for_matching, with_team,
}

with scenarios

table Kind | field: Str | places: Int {
  tiles    | "tile"     | 2
  disputes | "dispute"  | 1
}

data Work { kind: Kind, picture: Text, number: Int }

// The rules for claims, pauses and rejections, as plain lists. Each picture has two tiles, and each
// report has a box that nobody else drew, which makes four disputes. Every verdict has no boxes.
data Board {
  pictures: List<Text>,
  paused: Set<Text> = Set(),
  holds: List<(Work, Text)> = [],
  done: List<(Work, Text)> = [],
  rejected: List<(Text, Text)> = [],    // each picture and labeler
  thrown_out: List<(Work, Text)> = [],  // the reports that were rejected
  set_aside: List<(Work, Text)> = [],   // the reports whose box had a verdict at a rejection
  evidence: List<Text> = [],            // a rejected labeler, for each grade that they keep
}

// A matched picture's reports, in the order of the disputes about their boxes.
fn Board.reports(self, picture: Str) -> List<(Work, Text)> {
  @done
    .filter(entry => entry.0.kind == :tiles and entry.0.picture == picture)
    .sorted_by(entry => (entry.0.number, entry.1[..]))
}

// The reports whose box has a verdict.
fn Board.graded(self, picture: Str) -> List<(Work, Text)> {
  reports = @reports(picture)
  @done
    .filter(entry => entry.0.kind == :disputes and entry.0.picture == picture)
    .map(entry => reports[entry.0.number])
}

fn Board.reject(edit self, manager: TestClient, id: Text, name: Text) {
  theirs = @reports(id).filter(entry => entry.1 == name)
  if theirs.is_empty() {
    expect error_in(post_rejection(manager, id, id_of(manager, name))) == (409, "nothing_to_reject")
  } else {
    _ = reject(manager, id, name)
    graded = @graded(id)
    @set_aside.extend(graded)
    @evidence.append(graded.map(entry => entry.1).filter(labeler => labeler == name))
    @done.retain(entry => entry.0.picture != id or (entry.0.kind == :tiles and entry.1 != name))
    @holds.retain(hold => hold.0.picture != id or (hold.0.kind == :tiles and hold.1 != name))
    @rejected.push((id, name))
    @thrown_out.extend(theirs)
  }

  @check_progress(manager)
}

fn Board.settle_again(edit self, picture: Text) {
  if not @unfinished(:tiles, picture).is_empty() { return }
  for number, report in @reports(picture) {
    if @set_aside.has(report) {
      @done.push((Work { kind: :disputes, picture, number }, "earlier"))
    }
  }

  @set_aside.retain(entry => entry.0.picture != picture)
}

fn Board.check_labeler(self, manager: TestClient, name: Text) {
  rejected = @thrown_out.count(entry => entry.1 == name)
  extra = @pictures.sum(id => @graded(id).count(entry => entry.1 == name))
    + @evidence.count(labeler => labeler == name)
  tally = tally_of(manager, name)
  expect tally.int_at("tiles") == @done.count(entry => entry.1 == name) + rejected
  expect tally.int_at("rejected_tiles") == rejected
  expect grades_of(manager, name) == if extra == 0 { "0 good" } else { "0 good, {extra} extra" }
  expect ids_in(pictures_of(manager, name))
    == @pictures.filter(id => @reports(id).any(entry => entry.1 == name))
}

fn Board.times_done(self, work: Work) -> Int { @done.count(entry => entry.0 == work) }

fn Board.unfinished(self, kind: Kind, picture: Str) -> List<Work> {
  if kind == :disputes and not @unfinished(:tiles, picture).is_empty() { return [] }
  List
    .filled_by(if kind == :tiles { 2 } else { 4 }, number => Work { kind, picture, number })
    .filter(work => @times_done(work) < kind.places)
}

// The jobs that a claim may return. Which of the started ones it picks is left open.
fn Board.choices(self, kind: Kind, worker: Text) -> List<Work> {
  if @holds.first_where(hold => hold.1 == worker) is some(hold) { return [hold.0] }
  free = @pictures
    .filter(id => not @paused.has(id) and not @rejected.has((id, worker)))
    .flat_map(id => @unfinished(kind, id))
    .filter(work => not @done.has((work, worker)))
    .filter(work => @times_done(work) + @holds.count(hold => hold.0 == work) < kind.places)
  started = free.filter(work => @times_done(work) > 0)
  if started.is_empty() { copy free.first_items(1) } else { started }
}

// `last` is the job that they were last given, which they may have lost since.
data Worker { name: Text, client: TestClient, kind: Kind, last: Work? = none }

fn Board.claim(edit self, edit worker: Worker) -> Bool {
  choices = @choices(worker.kind, worker.name)
  claimed = worker.client.post("/{worker.kind.name}/claim", "")
  expect claimed.status() == if choices.is_empty() { 204 } else { 200 }
  if choices.is_empty() { return false }

  number = claimed.int_at(worker.kind.field)
  work = Work { kind: worker.kind, picture: claimed.text_at("picture"), number }
  expect choices.has(work)
  if work.kind == :disputes {
    (tile, labeler) = @reports(work.picture)[number]
    (x, y, width, height) = box_of(labeler)
    expect claimed.json_at("drawings.0.boxes")
      == boxes_json([(448 * tile.number + x, y, width, height)])
  }

  @holds.push_unique((work, worker.name))
  worker.last = work
  true
}

fn Board.answer(edit self, manager: TestClient, worker: Worker) {
  work = worker.last else return
  reply = match work.kind {
    :tiles => answer(worker.client, :tile(work.picture, work.number), [box_of(worker.name)])
    :disputes => answer(worker.client, :dispute(work.picture, work.number), [])
  }

  if @holds.find((work, worker.name)) is some(at) {
    expect reply.status() == 204
    @done.push(@holds.remove(at))
    wait_for_matching(manager, work.picture)
    @settle_again(work.picture)
  } else {
    expect error_in(reply) == (409, "not_held")
  }
}

fn Board.set_paused(edit self, manager: TestClient, id: Text, wanted: Bool) {
  if wanted {
    expect pause(manager, id).status() == 204
    @paused.add(id)
    @holds.retain(hold => hold.0.picture != id)
  } else {
    expect resume(manager, id).status() == 204
    @paused.retain(other => other != id)
  }

  @check_progress(manager)
}

fn Board.check_progress(self, manager: TestClient) {
  list = manager.get("/pictures")
  for at, id in @pictures {
    (tiles, disputes) = (@unfinished(:tiles, id).size, @unfinished(:disputes, id).size)
    expect list.json_at("items.{at}.is_paused") == "{@paused.has(id)}"
    expect list.int_at("items.{at}.tiles_left") == tiles
    expect list.int_at("items.{at}.disputes_left") == disputes
    expect list.text_at("items.{at}.status")
      == if tiles > 0 { "labeling" } else if disputes > 0 { "reviewing" } else { "done" }
    expect manager.get("/pictures/{id}/boxes").json_at("picture") == list.json_at("items.{at}")
  }
}

fn Board.finish(edit self, manager: TestClient, edit workers: List<Worker>) {
  for edit worker in workers {
    while @claim(edit worker) { @answer(manager, worker) }
  }

  expect @pictures.all(id => status_of(manager, id) == "done")
  for labeler in labeler_names { @check_labeler(manager, labeler) }
}

test "whatever is paused or rejected, everyone gets just the right jobs, and no other work is lost" {
  set_time_limit(5m)
  seed = each(0..12)
  with_team(Team { meg, ann, bo, cy, di, rex } => {
    clients = [ann, bo, cy, di, rex, hire(meg, "sue", "reviewer")]
    var rng = random.new(u64(seed)), workers = List<Worker>()
    for at, name in labeler_names + ["rex", "sue"] {
      workers.push(Worker {
        name,
        client: clients[at],
        kind: if at < 4 { :tiles } else { :disputes },
      })
    }

    var board = Board { pictures: List.filled_by(4, at => add_picture(meg, 900, 400 + at, "{at}")) }
    for _ in 0..300 {
      edit worker = workers[rng.below(6)]
      match rng.below(42) {
        0 => crash_and_restart()
        1..=8 => board.set_paused(meg, copy board.pictures[rng.below(4)], rng.below(2) == 0)
        9..=10 => {
          expect worker.client.delete("/{worker.kind.name}/claim").status() == 204
          board.holds.retain(hold => hold.1 != worker.name)
        }
        11..=24 => board.answer(meg, worker)
        25..=26 => {
          // Two labelers have to be left, to finish the picture.
          (id, name) = (copy board.pictures[rng.below(4)], labeler_names[rng.below(4)])
          if board.rejected.count(entry => entry.0 == id) < 2 { board.reject(meg, id, name) }
          for labeler in labeler_names { board.check_labeler(meg, labeler) }
        }
        else => _ = board.claim(edit worker)
      }
    }

    // Once everything is resumed, it all gets done, and each report has counted once. So it does
    // after a rejection in each finished picture that can spare a labeler.
    for id in copy board.pictures { board.set_paused(meg, id, false) }
    board.finish(meg, edit workers)
    for id in copy board.pictures {
      if board.rejected.count(entry => entry.0 == id) == 2 { continue }
      board.reject(meg, id, board.reports(id)[rng.below(4)].1)
    }

    board.finish(meg, edit workers)
  })
}
