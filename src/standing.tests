import random
import ./geometry { Box }
import ./neighbors { is_duplicate }
import ./orchard { boxes_in, grid }
import ./setup { give_verdict, label, match_now, matched_picture, matched_tile, reject_labeler }
import ./state { State }

test "verdicts that stand are refused and graded just as if they were given in order" {
  var rng = random.new(2), stood = 0, refused = 0
  for _ in 0..30 {
    // Each labeler leaves out half of the apples, and draws some that aren't there.
    apples = orchard.plant(edit rng, 60, 400) + orchard.plant(edit rng, 30, 400)
    var state = matched_picture(grid, (_, region) => {
      boxes_in(region, apples).filter(_ => rng.chance(0.6))
    })

    found = state.spots.all().values()
    var verdicts = List<SetAside>()
    for key in state.dispute_jobs.all().keys() {
      if rng.chance(0.2) { continue }
      marks = found[key.1].marks
      var rects = List<Rect>()
      for rect in apples.map(apple => apple.rect()) {
        is_allowed = marks.any(mark => mark.rect.overlaps(rect))
          and not rects.any(other => is_duplicate(other, rect))
        if is_allowed and rng.chance(0.3) { rects.push(rect) }
      }

      stands = give_verdict(edit state, key.1, rects.map(rect => rect.to_box()))
      if stands { stood += 1 } else { refused += 1 }
      mark_ids = marks.map(mark => mark.id).sorted()
      verdicts.push(SetAside { mark_ids, reviewer: "rex", rects })
    }

    rng.shuffle(edit verdicts)
    expect settle_again(grid, found, verdicts, _ => ["ann", "bo"]) == state.spots.all().values()
  }

  expect stood >= 300 and refused >= 30
}

// Rex draws each of these apples in the first dispute that touches it. Returns what he was asked.
fn State.settle_all(edit self, apples: [Rect]) -> List<Spot> {
  var asked = List<Spot>()
  for key in @dispute_jobs.all().keys() {
    spot = @spots.get(key) else panic("a job's spot exists")
    wanted = apples.filter(apple => touches(spot, apple) and not @lists(apple))
    expect give_verdict(edit self, key.1, wanted.map(apple => apple.to_box()))
    asked.push(spot)
  }

  asked
}

fn touches(spot: Spot, apple: Rect) -> Bool { spot.marks.any(mark => mark.rect.overlaps(apple)) }

// Whether a listed apple shares half of its union with this one.
fn State.lists(self, apple: Rect) -> Bool {
  @spots.all().values().flat_map(spot => spot.apples()).any(listed => {
    3 * listed.rect.shared_area(apple) >= listed.rect.area() + apple.area()
  })
}

// Each apple is left out, drawn exactly, or drawn as a small box somewhere on it.
fn careless(edit rng: random.Rng, apples: [Rect]) -> List<Box> {
  apples.filter_map(apple => match rng.below(3) {
    0 => none
    1 => some(apple.to_box())
    else => {
      (x, y) = (apple.left + rng.between(-10, 45), apple.top + rng.between(-10, 45))
      some(Box { x, y, width: 15, height: 15 })
    }
  })
}

// This doesn't go by the rules, but by the harm: an apple that's lost, or a question asked twice.
test "after a rejection, every apple under a disputed box is listed, and no more is asked" {
  var rng = random.new(1), asked_again = 0, stood = 0
  apples = List.filled_by(6, at => {
    (x, y) = (20 + at % 3 * 55, 20 + at / 3 * 55)
    Rect { left: x, top: y, right: x + 50, bottom: y + 50 }
  })

  for _ in 0..500 {
    var state = matched_tile(careless(edit rng, apples), careless(edit rng, apples))
    before = state.settle_all(apples).map(spot => spot.marks)
    reject_labeler(edit state, "bo")
    label(edit state, "cy", careless(edit rng, apples))
    match_now(edit state)
    missing = apples.filter(apple => not state.lists(apple))
    stood += state.spots.all().values().count(spot => spot.outcome is :reviewed(_))
    for spot in state.settle_all(apples).filter(spot => before.has(spot.marks)) {
      asked_again += 1
      expect missing.any(apple => touches(spot, apple))
    }

    for spot in state.spots.all().values().filter(spot => spot.outcome is :reviewed(_)) {
      for apple in apples.filter(apple => touches(spot, apple)) { expect state.lists(apple) }
    }
  }

  expect asked_again >= 50 and stood >= 50
}
