// These tests break each rule in `State.rules` on purpose. The routes never do, so nothing else
// would notice if a rule were weakened or removed.
import server/members
import ./helpers { drawn, span, two_tiles }
import ./setup { reject_labeler }

// A job that these workers have done, and that `holder` holds now.
fn job_of(places: queue.Places, done_by: [Str], holder: Str) -> Job {
  var job = Job(places)
  for worker in done_by {
    expect job.claim(worker, Moment.epoch()) and job.finish(worker)
  }

  expect job.claim(holder, Moment.epoch())
  job
}

fn spot_of(labelers: [Str]) -> Spot {
  Spot(two_tiles, labelers.flat_map(labeler => drawn(0, labeler, [span(0, 100)])))
}

fn reviewed_by(reviewer: Str, labeler: Str = "ann") -> Spot {
  var spot = spot_of([labeler])
  spot.review(two_tiles, reviewer, [], [])
  spot
}

const blank = Report { rects: [] }

// In picture "new", Bo has reported the tile that Ann holds, and Cy holds the other. "labeled" is
// waiting to be matched. In "matched", spot 0 is agreed, and Rex holds the dispute about spot 1.
fn example() -> State {
  var state = State {}
  for id in ["new", "labeled", "matched"] {
    state.pictures.insert(id, Picture { url: id, grid: two_tiles, is_matched: id == "matched" })
    state.reports.insert((id, 0, "bo"), blank)
    if id == "new" { continue }
    for (tile, labeler) in [(0, "ann"), (1, "ann"), (1, "bo")] {
      state.reports.insert((id, tile, labeler), blank)
    }
  }

  state.tile_jobs.insert(("new", 0), job_of(2, ["bo"], "ann"))
  state.tile_jobs.insert(("new", 1), job_of(2, [], "cy"))
  state.spots.insert(("matched", 0), spot_of(["ann", "bo"]))
  state.spots.insert(("matched", 1), spot_of(["ann"]))
  state.dispute_jobs.insert(("matched", 1), job_of(1, [], "rex"))
  state
}

// The name of the first rule that the edit breaks, or "" if it's allowed. A test names the rule, so
// that one rule can't hide the loss of another.
fn broken_by(worker: Str, role: Role, make_edit: fn(edit State)) -> Text {
  broken_from(example(), worker, role, make_edit)
}

fn broken_from(before: State, worker: Str, role: Role, make_edit: fn(edit State)) -> Text {
  var after = copy before, tx = saved_state.fake_tx(worker, Moment.epoch(), role.rank)
  make_edit(edit after)
  saved_state.run_rules(before, after, edit tx)
  if tx.broken_rule is some(rule) { "{rule}" } else { "" }
}

fn State.withdraw(edit self, id: Str) {
  @pictures.remove(id)
  @set_aside.remove(id)
  _ = @tile_jobs.remove_range(:under(id))
  _ = @reports.remove_range(:under(id))
}

fn State.set_matched(edit self, id: Str, is_matched: Bool = true) {
  expect @pictures.update(id, picture => { picture.is_matched = is_matched })
}

// Adds the picture "next", with a job for each of its first few tiles.
fn State.add_next(edit self, jobs: Int = 2, places: queue.Places = 2) {
  @pictures.insert("next", Picture { url: "next", grid: two_tiles })
  for tile in 0..jobs { @tile_jobs.insert(("next", tile), Job(places)) }
}

test "a manager is still enabled after their own change" {
  var setup = saved_state.fake_tx("", Moment.epoch())
  ids = ["meg", "max"].map(name => {
    members.add_account(edit setup, name, members.no_password(), database).to_member().id
  })

  var tx = saved_state.fake_tx(ids[0], Moment.epoch(), Role.manager.rank)
  tx.members = setup.members
  is_self = each(true, false)
  members.disable(edit tx, ids[if is_self { 0 } else { 1 }], members.allowed_by_app(), database)
  saved_state.run_rules(State {}, State {}, edit tx)
  expect tx.broken_rule.map(rule => "{rule}")
    == if is_self { some("a manager is still enabled after their own change") } else { none }
}

test "only a manager adds or removes a picture" {
  role = each(Role.all)
  rule = if role == :manager { "" } else { "only a manager adds or removes a picture" }
  expect broken_by("meg", role, state => state.withdraw("new")) == rule
  expect broken_by("meg", role, state => state.add_next()) == rule
}

test "a picture is withdrawn only before its last report, or matched after" {
  rule = "a picture is withdrawn only before its last report, or matched after"
  expect broken_by("meg", :manager, state => state.withdraw(each("labeled", "matched"))) == rule
  expect broken_by("", :labeler, state => state.set_matched("labeled")) == ""
  expect broken_by("", :labeler, state => state.set_matched("new")) == rule
  expect broken_by("", :labeler, state => state.set_matched("matched", false)) == rule

  other = Picture { url: "labeled", grid: Grid { ..two_tiles, width: 900 }, is_matched: true }
  expect broken_by("meg", :manager, state => state.pictures.put("labeled", other)) == rule
  expect broken_by("meg", :manager, state => {
    state.add_next()
    state.set_matched("next")
  }) == rule
}

fn State.set_paused(edit self, id: Str) {
  expect @pictures.update(id, picture => { picture.is_paused = true })
}

test "only a manager pauses or resumes a picture" {
  role = each(Role.all)
  rule = if role == :manager { "" } else { "only a manager pauses or resumes a picture" }
  expect broken_by("meg", role, state => state.set_paused("labeled")) == rule
}

test "nobody keeps or gets a job of a paused picture" {
  rule = "nobody holds a job of a paused picture"
  (id, releases) = (each("new", "matched"), each(true, false))
  broken = broken_by("meg", :manager, state => {
    state.set_paused(id)
    if releases {
      queue.release_picture(edit state.tile_jobs, id)
      queue.release_picture(edit state.dispute_jobs, id)
    }
  })

  expect broken == if releases { "" } else { rule }

  var before = example()
  before.set_paused(id)
  expect broken_from(before, "di", :reviewer, state => {
    state.tile_jobs.put(("new", 1), job_of(2, [], "di"))
    state.dispute_jobs.put(("matched", 1), job_of(1, [], "di"))
  }) == rule
}

const by_holder =
  "a report is made by its tile's holder, and stays unless it's withdrawn or rejected"

// Saves Ann's report, and finishes the tile.
fn State.report_as_ann(edit self, tile: Int) {
  @reports.put(("new", tile, "ann"), Report { rects: [span(0, 10)] })
  @tile_jobs.remove(("new", tile))
}

test "a report is made by a labeler who holds the tile, in their own name" {
  expect broken_by("ann", :labeler, state => state.report_as_ann(0)) == ""
  expect broken_by("ann", :reviewer, state => state.report_as_ann(0)) == "only a labeler reports"
  expect broken_by("cy", :labeler, state => state.report_as_ann(0)) == by_holder
  expect broken_by("ann", :labeler, state => state.report_as_ann(1)) == by_holder
}

test "a report isn't changed, and only goes with its picture or by a rejection" {
  report = Report { rects: [span(0, 10)] }
  key = ("new", 0, "bo")
  expect broken_by("bo", :labeler, state => state.reports.put(key, report)) == by_holder
  expect broken_by("meg", :manager, state => state.reports.remove(key)) == by_holder
}

test "a picture is matched once, after all its tiles are done" {
  (id, sets_matched) = (each("new", "labeled", "matched"), each(true, false))
  broken = broken_by("", :labeler, state => {
    if sets_matched { state.set_matched(id) }
    state.spots.insert((id, 2), spot_of(["ann", "bo"]))
  })

  expect broken == match (id, sets_matched) {
    ("labeled", true) => ""
    ("new", true) => "a picture is withdrawn only before its last report, or matched after"
    else => "a picture is matched once, after all its tiles are done"
  }
}

// Puts any spot in a dispute's place, as no route could.
fn State.replace_dispute(edit self, number: Int, take spot: Spot) {
  @spots.put(("matched", number), spot)
  @dispute_jobs.remove(("matched", number))
}

test "a spot changes only when the reviewer who holds it settles it" {
  rule = "a spot changes only when the reviewer who holds it settles it"
  expect broken_by("rex", :reviewer, state => state.replace_dispute(1, reviewed_by("rex"))) == ""
  expect broken_by("rex", :labeler, state => state.replace_dispute(1, reviewed_by("rex"))) == rule
  expect broken_by("meg", :manager, state => state.replace_dispute(1, reviewed_by("meg"))) == rule
  for spot in [reviewed_by("meg"), reviewed_by("rex", labeler: "bo"), spot_of(["ann", "bo"])] {
    expect broken_by("rex", :reviewer, state => state.replace_dispute(1, spot)) == rule
  }

  expect broken_by("rex", :reviewer, state => state.replace_dispute(0, reviewed_by("rex"))) == rule
  expect broken_by("meg", :manager, state => state.spots.remove(("matched", 0))) == rule
}

const tiles_queued = "a tile is queued until it has two reports"

test "a picture comes and goes with a job for each of its tiles" {
  expect broken_by("meg", :manager, state => state.add_next(jobs: each(1, 3))) == tiles_queued
  expect broken_by("meg", :manager, state => state.add_next(places: 1)) == tiles_queued

  leaves_jobs = each(true, false)
  broken = broken_by("meg", :manager, state => {
    state.pictures.remove("new")
    state.tile_jobs.remove(("new", 0))
    if leaves_jobs {
      state.reports.remove(("new", 0, "bo"))
    } else {
      state.tile_jobs.remove(("new", 1))
    }
  })

  expect broken == tiles_queued
}

test "a tile leaves the queue with its second report, and not before or after" {
  expect broken_by("ann", :labeler, state => state.tile_jobs.remove(("new", 0))) == tiles_queued
  expect broken_by("ann", :labeler, state => state.reports.put(("new", 0, "ann"), blank))
    == tiles_queued
  expect broken_by("cy", :labeler, state => state.tile_jobs.put(("labeled", 0), Job(2)))
    == tiles_queued

  // Cy makes the first report of a tile, whose job has to say so.
  done_by = each<Str?>(none, "cy", "di")
  broken = broken_by("cy", :labeler, state => {
    state.reports.put(("new", 1, "cy"), blank)
    state.tile_jobs.remove(("new", 1))
    if done_by is some(labeler) { state.tile_jobs.put(("new", 1), job_of(2, [labeler], "ed")) }
  })

  expect broken == if done_by == "cy" { "" } else { tiles_queued }
}

const disputes_queued = "a spot is queued just while it's disputed"

test "matching queues each disputed spot for one reviewer, and no agreed one" {
  (is_agreed, places) = (each(true, false), each(0, 1, 2))
  broken = broken_by("", :labeler, state => {
    state.set_matched("labeled")
    state.spots.insert(
      ("labeled", 0),
      if is_agreed { spot_of(["ann", "bo"]) } else { spot_of(["ann"]) },
    )
    if places > 0 { state.dispute_jobs.insert(("labeled", 0), Job(places)) }
  })

  expect broken == if places == (if is_agreed { 0 } else { 1 }) { "" } else { disputes_queued }
}

test "a dispute leaves the queue with its verdict, and not before or after" {
  key = ("matched", 1)
  expect broken_by("rex", :reviewer, state => state.dispute_jobs.remove(key)) == disputes_queued
  expect broken_by("rex", :reviewer, state => state.spots.put(key, reviewed_by("rex")))
    == disputes_queued
  expect broken_by(
    "rex",
    :reviewer,
    state => state.dispute_jobs.put(("matched", each(0, 2)), Job(1)),
  ) == disputes_queued
}

test "only a manager rejects a labeler, whatever the picture's status" {
  (role, id) = (each(Role.all), each("new", "labeled", "matched"))
  expect broken_by("meg", role, state => reject_labeler(edit state, "bo", id))
    == if role == :manager { "" } else { "only a manager rejects a labeler" }
}

test "a rejection is for good, and takes nobody else's report" {
  var rejected = example()
  reject_labeler(edit rejected, "bo", "matched")
  expect broken_from(rejected, "meg", :manager, state => {
    expect state.pictures.update("matched", picture => { picture.rejected = [] })
  }) == "a picture is withdrawn only before its last report, or matched after"

  expect broken_by("meg", :manager, state => {
    reject_labeler(edit state, "bo", "matched")
    state.reports.remove(("matched", 0, "ann"))
    state.tile_jobs.put(("matched", 0), Job(2))
  }) == by_holder
}

test "a rejected labeler keeps no report, tile or spot, and gets no tile later" {
  rule = "a rejected labeler has no report, tile or spot in the picture"
  kept = each("report", "tile", "spot")
  expect broken_by("meg", :manager, state => {
    reject_labeler(edit state, "bo", "matched")
    match kept {
      "report" => {
        state.reports.insert(("matched", 0, "bo"), blank)
        state.tile_jobs.remove(("matched", 0))
      }
      "tile" => state.tile_jobs.put(("matched", 0), job_of(2, ["ann"], "bo"))
      else => state.spots.insert(("matched", 0), spot_of(["ann", "bo"]))
    }
  }) == rule

  var before = example()
  reject_labeler(edit before, "bo", "matched")
  expect broken_from(before, "bo", :labeler, state => {
    state.tile_jobs.put(("matched", 0), job_of(2, ["ann"], "bo"))
  }) == rule
}

const verdicts_kept = "only a verdict from before a rejection stands, and just once"

// Rex settled the dispute about Ann's box, and then Bo was rejected.
fn with_verdict_set_aside() -> State {
  var state = example()
  state.replace_dispute(1, reviewed_by("rex"))
  reject_labeler(edit state, "bo", "matched")
  state
}

test "a rejection sets just the picture's verdicts aside, until it's matched or withdrawn" {
  var before = example()
  before.replace_dispute(1, reviewed_by("rex"))
  expect broken_from(before, "meg", :manager, state => reject_labeler(edit state, "bo", "matched"))
    == ""
  expect broken_from(before, "meg", :manager, state => {
    reject_labeler(edit state, "bo", "matched")
    state.set_aside.put("matched", [])
  }) == verdicts_kept

  expect broken_by("meg", :manager, state => state.set_aside.put("new", [])) == verdicts_kept
  expect broken_from(
    with_verdict_set_aside(),
    "meg",
    :manager,
    state => state.set_aside.remove("matched"),
  ) == verdicts_kept
  expect broken_from(with_verdict_set_aside(), "meg", :manager, state => state.withdraw("matched"))
    == ""
  expect broken_from(with_verdict_set_aside(), "meg", :manager, state => {
    verdicts = state.set_aside_in("matched")
    state.withdraw("matched")
    state.set_aside.put("matched", verdicts)
  }) == verdicts_kept
}

test "matching settles a spot only with a verdict that was set aside, about the same boxes" {
  (reviewer, labeler, drops) = (each("rex", "meg"), each("ann", "cy"), each(true, false))
  var before = with_verdict_set_aside()
  for tile in 0..2 {
    before.reports.insert(("matched", tile, "cy"), blank)
    before.tile_jobs.remove(("matched", tile))
  }

  expect broken_from(before, "", :labeler, state => {
    state.set_matched("matched")
    state.spots.insert(("matched", 0), reviewed_by(reviewer, labeler))
    if drops { state.set_aside.remove("matched") }
  }) == if reviewer == "rex" and labeler == "ann" and drops { "" } else { verdicts_kept }

  expect broken_by("", :labeler, state => {
    state.set_matched("labeled")
    state.spots.insert(("labeled", 0), reviewed_by("rex"))
  }) == "a spot changes only when the reviewer who holds it settles it"
}

fn State.set_url(edit self, id: Str, url: Str) {
  expect @pictures.update(id, picture => { picture.url = url })
}

test "only a manager corrects a picture, whatever its status" {
  (role, id) = (each(Role.all), each("new", "labeled", "matched"))
  rule = if role == :manager { "" } else { "only a manager corrects a picture" }
  expect broken_by("meg", role, state => state.set_url(id, "https://example.com/a.jpg")) == rule
}

fn State.set_grid(edit self, id: Str, grid: Grid) {
  expect @pictures.update(id, picture => { picture.grid = grid })
}

test "only a manager corrects a size, and the picture gets a job for just the tiles that it has" {
  (role, queues) = (each(Role.all), each(true, false))
  expect broken_by("meg", role, state => {
    state.set_grid("new", Grid { ..two_tiles, width: 1_000 })
    if queues { state.tile_jobs.insert(("new", 2), Job(2)) }
  })
    == if role != :manager {
      "only a manager corrects a picture"
    } else if queues {
      ""
    } else {
      tiles_queued
    }

  expect broken_by("meg", :manager, state => {
    state.set_grid("new", Grid { ..two_tiles, width: 512 })
    if queues {
      state.tile_jobs.put(("new", 1), Job(2))
    } else {
      state.tile_jobs.remove(("new", 1))
    }
  }) == if queues { tiles_queued } else { "" }
}

test "a tile that's reported or held keeps its region" {
  (id, releases) = (each("new", "labeled", "matched"), each(true, false))
  expect broken_by("meg", :manager, state => {
    state.set_grid(id, Grid { ..two_tiles, width: 900 })
    if releases { queue.release(edit state.tile_jobs, "cy") }
  })
    == if id == "new" and releases { "" } else { "a tile that's reported or held keeps its region" }
}
