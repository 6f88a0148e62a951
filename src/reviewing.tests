import random
import ./matching { Drawing, Pair }
import ./orchard { Apple, grid }
import ./queue { Job }
import ./state { Picture, Report }

// A matched picture, in which Ann and Bo drew exactly what each tile shows.
fn drawn_exactly(apples: [Apple]) -> State {
  var state = State {}, tiles = List<Pair>()
  state.pictures.insert("a", Picture { url: "a", grid, is_matched: true })
  for tile in 0..grid.tile_count() {
    rects = apples.filter_map(apple => apple.seen_in(grid.tile(tile)))
    for labeler in ["ann", "bo"] { state.reports.insert(("a", tile, labeler), Report { rects }) }
    tiles.push(Pair(Drawing { labeler: "ann", rects }, Drawing { labeler: "bo", rects }))
  }

  for number, spot in matching.match_picture(grid, tiles) {
    state.spots.insert(("a", number), spot)
    if spot.outcome is :disputed(_) { state.dispute_jobs.insert(("a", number), Job(1)) }
  }

  state
}

// The apples that have a box in this spot, and aren't settled yet.
fn right_verdict(state: State, key: JobKey, apples: [Apple]) -> List<Box> {
  spot = state.spots.get(key) else panic("a job's spot exists")
  settled = state.spots.all().values().flat_map(other => other.apples()).map(apple => apple.rect)
  apples
    .filter(apple => spot.marks.any(mark => apple.seen_in(grid.tile(mark.id.tile)) == mark.rect))
    .filter(apple => not settled.any(rect => is_duplicate(rect, apple.rect())))
    .map(apple => apple.rect().to_box())
}

test "labelers who drew every apple exactly make no mistakes, however the spots divide their boxes" {
  (count, widest) = each((200, 140), (50, 320), (16, 640))
  var rng = random.new(1), disputes = 0
  for _ in 0..200 {
    apples = orchard.plant(edit rng, count, widest)
    var state = drawn_exactly(apples)
    while queue.claim_next(edit state.dispute_jobs, state.pictures, "rex", Moment.epoch())
        is some(key) {
      settlement =
        prepare(state, key, "rex", right_verdict(state, key, apples)) else panic("Rex holds it")
      expect settlement.spot.grades().filter(grade => grade.mistake is not none) == []
      queue.finish(edit state.dispute_jobs, key, "rex")
      replace_spot(edit state, key, settlement.spot)
      disputes += 1
    }
  }

  expect disputes >= 10
}
