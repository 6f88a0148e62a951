// These tests break each rule in `State.rules` on purpose. The routes never do, so nothing else
// would notice if a rule were weakened or removed.
import ./helpers { drawn, span, two_tiles }
import ./queue { Job }

fn held_by(worker: Str) -> Job {
  var job = Job(2)
  expect job.claim(worker, Moment.epoch())
  job
}

fn spot_of(labelers: [Str]) -> Spot {
  Spot(two_tiles, labelers.flat_map(labeler => drawn(0, labeler, [span(0, 100)])))
}

fn reviewed_by(reviewer: Str, labeler: Str = "ann") -> Spot {
  var spot = spot_of([labeler])
  spot.review(two_tiles, reviewer, [])
  spot
}

// In picture "new", Bo has reported the tile that Ann holds. "labeled" is waiting to be matched. In
// "matched", spot 0 is agreed, and Rex holds the dispute about spot 1.
fn example() -> State {
  var state = State {}
  for id in ["new", "labeled", "matched"] {
    state.pictures.insert(id, Picture { url: id, grid: two_tiles, is_matched: id == "matched" })
    state.reports.insert((id, 0, "bo"), Report { rects: [] })
  }

  state.tile_jobs.insert(("new", 0), held_by("ann"))
  state.spots.insert(("matched", 0), spot_of(["ann", "bo"]))
  state.spots.insert(("matched", 1), spot_of(["ann"]))
  state.dispute_jobs.insert(("matched", 1), held_by("rex"))
  state
}

fn is_allowed(worker: Str, role: Role, make_edit: fn(edit State)) -> Bool {
  before = example()
  var after = copy before, tx = saved_state.fake_tx(worker, Moment.epoch(), role.rank)
  make_edit(edit after)
  saved_state.run_rules(before, after, edit tx)
  tx.broken_rule is none
}

test "only a manager removes a picture" {
  role = each(Role.all)
  expect is_allowed("meg", role, state => state.pictures.remove("new")) == (role == :manager)
}

test "a report is made by a labeler who holds the tile, in their own name" {
  report = Report { rects: [span(0, 10)] }
  expect is_allowed("ann", :labeler, state => state.reports.put(("new", 0, "ann"), report))
  expect not is_allowed("ann", :reviewer, state => state.reports.put(("new", 0, "ann"), report))
  expect not is_allowed("cy", :labeler, state => state.reports.put(("new", 0, "ann"), report))
  expect not is_allowed("ann", :labeler, state => state.reports.put(("new", 1, "ann"), report))
}

test "a report isn't changed, and only goes along with an unmatched picture" {
  report = Report { rects: [span(0, 10)] }
  expect not is_allowed("bo", :labeler, state => state.reports.put(("new", 0, "bo"), report))
  expect not is_allowed("meg", :manager, state => state.reports.remove(("new", 0, "bo")))

  id = each("new", "matched")
  is_withdrawn = is_allowed("meg", :manager, state => {
    state.pictures.remove(id)
    state.reports.remove((id, 0, "bo"))
  })

  expect is_withdrawn == (id == "new")
}

test "a picture is matched once, after all its tiles are done" {
  id = each("new", "labeled", "matched")
  is_saved = is_allowed("", :labeler, state => {
    _ = state.pictures.update(id, picture => { picture.is_matched = true })
    state.spots.insert((id, 2), spot_of(["ann"]))
  })

  expect is_saved == (id == "labeled")
}

test "a spot changes only when the reviewer who holds it settles it" {
  expect is_allowed("rex", :reviewer, state => state.spots.put(("matched", 1), reviewed_by("rex")))
  expect not is_allowed(
    "rex",
    :labeler,
    state => state.spots.put(("matched", 1), reviewed_by("rex")),
  )
  expect not is_allowed(
    "meg",
    :manager,
    state => state.spots.put(("matched", 1), reviewed_by("meg")),
  )
  for spot in [reviewed_by("meg"), reviewed_by("rex", labeler: "bo"), spot_of(["ann", "bo"])] {
    expect not is_allowed("rex", :reviewer, state => state.spots.put(("matched", 1), spot))
  }

  expect not is_allowed(
    "rex",
    :reviewer,
    state => state.spots.put(("matched", 0), reviewed_by("rex")),
  )
  expect not is_allowed("meg", :manager, state => state.spots.remove(("matched", 0)))
}
