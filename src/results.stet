// The agreed boxes that the team is sent, and what's proved of them from the saved reports.
import ./geometry { Box, Rect }
import ./marks { MarkId }
import ./spots { Apple, Spot }
import ./state { State, is_rejected }

pub data AppleView { box: Box, support: List<MarkId>, reviewer: Text? }

pub fn agreed_apples(state: State, id: Str) -> List<AppleView> {
  // An agreed box needs two different labelers or a reviewer.
  claim every apple in result { apple.reviewer is not none or apple.has_two_labelers() }

  // Its support is boxes that were really reported for this picture.
  claim if state.is_valid() {
    every apple in result, box in apple.support { state.drawn_box(id, box) is not none }
  }

  // None of it is a rejected labeler's.
  claim if state.is_valid() {
    every apple in result, box in apple.support { not is_rejected(state.pictures, id, box.labeler) }
  }

  // Each drawn box supports at most one apple.
  claim if state.is_valid() {
    every box: MarkId { times_used(result, box) <= 1 }
  }

  // The apples are those of the picture's settled spots, and none of those is left out.
  claim every apple in result { apple.is_settled_in(state, id) }

  claim every number: Int {
    if state.spots.row((id, number)) is some(spot) { has_all_of(result, spot) }
  }

  var apples = List<AppleView>()
  for row in state.spots.all().under(id) {
    invariant every apple in apples { apple.reviewer is not none or apple.has_two_labelers() }
    invariant if state.is_valid() {
      every apple in apples, box in apple.support { state.drawn_box(id, box) is not none }
    }

    invariant if state.is_valid() {
      every box: MarkId { times_used(apples, box) <= 1 }
    }

    invariant if state.is_valid() {
      every box: MarkId, number: Int {
        if _rest.rows_left().has((id, number)) {
          times_used(apples, box) + state.times_in_spot(id, number, box) <= 1
        }
      }
    }

    invariant every apple in apples { apple.is_settled_in(state, id) }

    invariant every number: Int {
      if state.spots.row((id, number)) is some(spot) {
        _rest.rows_left().has((id, number)) or has_all_of(apples, spot)
      }
    }

    spec key = row.key()
    spot = row.value()
    prove key.0 == id and state.spots.row((id, key.1)) == some(spot)
    views = views_of(spot)
    prove every apple in views { apple.is_settled_in(state, id) }
    apples.append(views)
  }

  apples
}

fn views_of(spot: Spot) -> List<AppleView> {
  claim every apple in result { apple.reviewer is not none or apple.has_two_labelers() }
  claim every apple in result, box in apple.support { spot.marks.any(mark => mark.id == box) }
  claim every box: MarkId {
    times_used(result, box) <= spot.marks.count(mark => mark.id == box)
  }

  claim every apple in result { apple.is_from(spot) }
  claim has_all_of(result, spot)

  spot.apples().map(apple => view_of(apple))
}

fn view_of(apple: Apple) -> AppleView {
  claim result.is_at(apple.rect) and result.reviewer == apple.reviewer
  claim every box: MarkId {
    result.support.count(other => other == box) == apple.support.count(mark => mark.id == box)
  }

  AppleView {
    box: apple.rect.to_box(),
    support: apple.support.map(mark => mark.id),
    reviewer: apple.reviewer,
  }
}

spec fn AppleView.has_two_labelers(self) -> Bool {
  any a in @support, b in @support { a.labeler != b.labeler }
}

spec fn times_used(apples: [AppleView], box: MarkId) -> Int {
  apples.sum(apple => apple.support.count(other => other == box))
}

spec fn AppleView.is_at(self, rect: Rect) -> Bool {
  @box.x == rect.left
    and @box.y == rect.top
    and @box.x + @box.width == rect.right
    and @box.y + @box.height == rect.bottom
}

// Whether this is the box that the spot's labelers agreed on, or one that its reviewer drew.
spec fn AppleView.is_from(self, spot: Spot) -> Bool {
  match spot.outcome {
    :agreed(rect) =>
      @is_at(rect) and @reviewer is none and @support == spot.marks.map(mark => mark.id)
    :disputed(_) => false
    :reviewed(verdict) => @reviewer == some(verdict.reviewer)
      and any rect in verdict.rects { @is_at(rect) }
  }
}

spec fn AppleView.is_settled_in(self, state: State, id: Str) -> Bool {
  any number: Int {
    state.spots.row((id, number)) is some(spot) and @is_from(spot)
  }
}

spec fn has_all_of(apples: [AppleView], spot: Spot) -> Bool {
  match spot.outcome {
    :agreed(rect) => any apple in apples { apple.is_at(rect) }
    :disputed(_) => true
    :reviewed(verdict) => every rect in verdict.rects {
      any apple in apples { apple.is_at(rect) }
    }
  }
}
