// Gives a picture's earlier verdicts again, in the spots that a rejection left as they were.
import ./atlas { Atlas }
import ./geometry { Rect, hull }
import ./marks { MarkId, are_alike }
import ./matching { Matching, is_as_drawn, was_drawn }
import ./neighbors { Neighbors }
import ./spots { Spot, Verdict }
import ./tiling { Grid }

// A verdict, and the drawn boxes that it was about.
pub data Ruling { boxes: List<MarkId>, reviewer: Text, rects: List<Rect> }

pub fn Ruling.new(spot: Spot, verdict: Verdict) -> Ruling {
  Ruling { boxes: boxes_of(spot), reviewer: verdict.reviewer, rects: verdict.rects }
}

pub fn ruling_of(spot: Spot) -> Ruling? {
  if spot.outcome is :reviewed(verdict) { Ruling(spot, verdict) } else { none }
}

fn boxes_of(spot: Spot) -> List<MarkId> { spot.marks.map(mark => mark.id).sorted() }

// What matching found, and the same spots once the earlier rulings that stand have settled theirs.
pub type Settled {
  pub readonly found: Matching,
  pub readonly earlier: List<Ruling>,
  pub readonly spots: List<Spot>,
}
  claim @spots.size == @found.spots.size
  claim every id: MarkId {
    @spots.sum(spot => spot.marks.count(mark => mark.id == id))
      == if was_drawn(@found.tiles, id) { 1 } else { 0 }
  }
  claim every spot in @spots, mark in spot.marks { is_as_drawn(@found.tiles, mark) }
  claim every number, spot in @spots { is_kept_or_ruled(@found.spots[number], spot, @earlier) }
  claim every number, spot in @spots {
    spot == @found.spots[number] or is_clear_of_gone_apples(spot, @found.spots, @earlier)
  }

// A spot is as it was found, or else is a dispute that has an earlier verdict on the same boxes.
pub spec fn is_kept_or_ruled(found: Spot, spot: Spot, earlier: [Ruling]) -> Bool {
  spot.marks == found.marks
    and (spot == found
      or (found.outcome is :disputed(_)
        and spot.outcome is :reviewed(verdict)
        and any ruling in earlier {
          ruling.boxes == boxes_of(found)
            and ruling.reviewer == verdict.reviewer
            and ruling.rects == verdict.rects
        }))
}

// Whether this is an apple of an earlier verdict whose spot is no more, and the labelers agree on
// no box that shares half of its union with it.
spec fn is_gone(apple: Rect, found: [Spot], earlier: [Ruling]) -> Bool {
  (any ruling in earlier {
    ruling.rects.has(apple) and every spot in found { boxes_of(spot) != ruling.boxes }
  })
    and every spot in found {
      if spot.outcome is :agreed(box) { not share_half(box, apple) }
    }
}

spec fn share_half(a: Rect, b: Rect) -> Bool {
  2 * a.shared_area(b) >= a.area() + b.area() - a.shared_area(b)
}

pub spec fn is_clear_of_gone_apples(spot: Spot, found: [Spot], earlier: [Ruling]) -> Bool {
  every apple: Rect {
    if is_gone(apple, found, earlier) {
      every mark in spot.marks { not mark.rect.overlaps(apple) }
    }
  }
}

pub fn Settled.new(take found: Matching, take earlier: List<Ruling>) -> Settled {
  claim identical(result.found, old found) and result.earlier == old earlier

  spots = settle_again(found.grid, found.spots, earlier, tile => {
    [found.tiles[tile].first.labeler, found.tiles[tile].second.labeler]
  })

  Settled { found, earlier, spots }
}

// Each ruling is checked and graded as a verdict would be, in the order of the spots. `labelers`
// has each tile's.
pub fn settle_again(
  grid: Grid,
  found: [Spot],
  earlier: [Ruling],
  labelers: fn(Int) -> List<Text>,
) -> List<Spot> {
  claim result.size == found.size
  claim every id: MarkId {
    result.sum(spot => spot.marks.count(mark => mark.id == id))
      == found.sum(spot => spot.marks.count(mark => mark.id == id))
  }

  claim every number, spot in result { is_kept_or_ruled(found[number], spot, earlier) }
  claim every number, spot in result {
    spot == found[number] or is_clear_of_gone_apples(spot, found, earlier)
  }

  var spots = copy found
  if earlier.is_empty() { return spots }
  rulings = rulings_for(found, earlier)
  atlas = Atlas(grid.tile_size, List.filled_by(found.size, number => {
    extent_of(found[number], rulings[number].map(at => earlier[at].rects) else [])
  }))

  gone = Atlas(grid.tile_size, gone_apples(grid, found, earlier))
  for number, spot in found {
    ruling = earlier[rulings[number] else continue]
    if spot.outcome is not :disputed(_) { continue }

    // The reviewer may have left that apple out here only because they had drawn it elsewhere.
    if spot.marks.any(mark => not gone.overlapping(mark.rect).is_empty()) { continue }

    // A correction may have made the picture smaller.
    if not ruling.rects.all(rect => grid.picture().contains(rect)) { continue }
    var others = Neighbors { region: atlas.extents[number] }
    for other in atlas.overlapping(others.region) {
      if other != number { others.add(spots[other]) }
    }

    if others.find_agreed(ruling.rects) is not none { continue }
    grades = others.grade(grid, spot, ruling.rects, labelers)
    spots[number].review(grid, ruling.reviewer, ruling.rects, grades)
  }

  spots
}

fn gone_apples(grid: Grid, found: [Spot], earlier: [Ruling]) -> List<Rect> {
  claim every apple: Rect {
    if is_gone(apple, found, earlier) { result.has(apple) }
  }

  remaining = Set.of(found.map(spot => boxes_of(spot)))
  agreed = Atlas(grid.tile_size, agreed_boxes(found))
  earlier
    .filter(ruling => not remaining.has(ruling.boxes))
    .flat_map(ruling => ruling.rects)
    .filter(apple => not has_alike(agreed, apple))
}

fn agreed_boxes(spots: [Spot]) -> List<Rect> {
  claim every box in result {
    any spot in spots { spot.outcome == :agreed(box) }
  }

  spots.filter_map(spot => if spot.outcome is :agreed(box) { some(box) } else { none })
}

fn has_alike(atlas: Atlas, rect: Rect) -> Bool {
  claim if result {
    any extent in atlas.extents { share_half(extent, rect) }
  }

  atlas.overlapping(rect).any(number => are_alike(atlas.extents[number], rect))
}

// For each spot, the position of the ruling about just its boxes, if there is one.
fn rulings_for(spots: [Spot], rulings: [Ruling]) -> List<Size?> {
  claim result.size == spots.size
  claim every number, position in result {
    if position is some(at) {
      at < rulings.size and rulings[at].boxes == boxes_of(spots[number])
    }
  }

  var positions = Map<List<MarkId>, Size>()
  for at, ruling in rulings { positions[ruling.boxes] = at }
  spots.map(spot => positions.get(boxes_of(spot)))
}

// The smallest rectangle around a spot and the apples that it may get. An agreed box lies among its
// marks.
fn extent_of(spot: Spot, apples: [Rect]) -> Rect { hull(apples + [spot.extent()]) }
