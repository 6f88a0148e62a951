// Gives a picture's earlier verdicts again, in the spots that a rejection left as they were.
import server/store
import ./atlas { Atlas }
import ./geometry { Rect, hull }
import ./marks { MarkId, are_alike }
import ./matching { Matching, is_as_drawn, was_drawn }
import ./neighbors { Neighbors }
import ./spots { Spot }
import ./tiling { Grid }

// A verdict as it's kept once a rejection has removed its spot, with the marks that it was about.
pub data SetAside { mark_ids: List<MarkId>, reviewer: Text, rects: List<Rect> }
pub SetAside is store.Row { mark_ids as "boxes" }

pub fn SetAside.of(spot: Spot) -> SetAside? {
  :reviewed(verdict) = spot.outcome else return none
  SetAside { mark_ids: mark_ids_of(spot), reviewer: verdict.reviewer, rects: verdict.rects }
}

fn mark_ids_of(spot: Spot) -> List<MarkId> { spot.marks.map(mark => mark.id).sorted() }

// What matching found, and the same spots once the earlier verdicts that stand have settled theirs.
pub type NewSpots {
  pub readonly found: Matching,
  pub readonly earlier: List<SetAside>,
  pub readonly spots: List<Spot>,
}
  claim @spots.size == @found.spots.size
  claim every id: MarkId {
    @spots.sum(spot => spot.marks.count(mark => mark.id == id))
      == if was_drawn(@found.tiles, id) { 1 } else { 0 }
  }
  claim every spot in @spots, mark in spot.marks { is_as_drawn(@found.tiles, mark) }
  claim every number, spot in @spots {
    is_kept_or_settled_again(@found.spots[number], spot, @earlier)
  }
  claim every number, spot in @spots {
    spot == @found.spots[number] or is_clear_of_gone_apples(spot, @found.spots, @earlier)
  }

// A spot is as it was found, or else is a dispute that has an earlier verdict on the same boxes.
pub spec fn is_kept_or_settled_again(found: Spot, spot: Spot, earlier: [SetAside]) -> Bool {
  spot.marks == found.marks
    and (spot == found
      or (found.outcome is :disputed(_)
        and spot.outcome is :reviewed(verdict)
        and any kept in earlier {
          kept.mark_ids == mark_ids_of(found)
            and kept.reviewer == verdict.reviewer
            and kept.rects == verdict.rects
        }))
}

// Whether this is an apple of an earlier verdict whose spot is no more, and the labelers agree on
// no box that shares half of its union with it.
spec fn is_gone(apple: Rect, found: [Spot], earlier: [SetAside]) -> Bool {
  (any verdict in earlier {
    verdict.rects.has(apple) and every spot in found { mark_ids_of(spot) != verdict.mark_ids }
  })
    and every spot in found {
      if spot.outcome is :agreed(box) { not share_half(box, apple) }
    }
}

spec fn share_half(a: Rect, b: Rect) -> Bool {
  2 * a.shared_area(b) >= a.area() + b.area() - a.shared_area(b)
}

pub spec fn is_clear_of_gone_apples(spot: Spot, found: [Spot], earlier: [SetAside]) -> Bool {
  every apple: Rect {
    if is_gone(apple, found, earlier) {
      every mark in spot.marks { not mark.rect.overlaps(apple) }
    }
  }
}

pub fn NewSpots.new(take found: Matching, take earlier: List<SetAside>) -> NewSpots {
  claim identical(result.found, old found) and result.earlier == old earlier

  spots = settle_again(found.grid, found.spots, earlier, tile => {
    [found.tiles[tile].first.labeler, found.tiles[tile].second.labeler]
  })

  NewSpots { found, earlier, spots }
}

// Settles each spot that has an earlier verdict which still stands. `labelers` has each tile's.
pub fn settle_again(
  grid: Grid,
  found: [Spot],
  earlier: [SetAside],
  labelers: fn(Int) -> List<Text>,
) -> List<Spot> {
  claim result.size == found.size
  claim every id: MarkId {
    result.sum(spot => spot.marks.count(mark => mark.id == id))
      == found.sum(spot => spot.marks.count(mark => mark.id == id))
  }

  claim every number, spot in result { is_kept_or_settled_again(found[number], spot, earlier) }
  claim every number, spot in result {
    spot == found[number] or is_clear_of_gone_apples(spot, found, earlier)
  }

  if earlier.is_empty() { return copy found }
  give_in_order(grid, found, verdicts_to_give(grid, found, earlier), labelers)
}

// For each spot, the earlier verdict about just its marks, unless what has changed around it ends
// that verdict.
fn verdicts_to_give(grid: Grid, found: [Spot], earlier: [SetAside]) -> List<SetAside?> {
  claim result.size == found.size
  claim every number, given in result {
    if given is some(verdict) {
      earlier.has(verdict)
        and verdict.mark_ids == mark_ids_of(found[number])
        and is_clear_of_gone_apples(found[number], found, earlier)
    }
  }

  positions = positions_for(found, earlier)
  gone = Atlas(grid.tile_size, gone_apples(grid, found, earlier))
  List.filled_by(found.size, number => {
    verdict = earlier[try positions[number]]

    // The reviewer may have left that apple out here only because they had drawn it elsewhere.
    if found[number].marks.any(mark => not gone.overlapping(mark.rect).is_empty()) { return none }

    // A correction may have made the picture smaller.
    if not verdict.rects.all(rect => grid.picture().contains(rect)) { return none }
    some(verdict)
  })
}

// Gives each disputed spot its verdict, if it has one, as a reviewer would who took them in order.
// So each is graded against those before it, and refused if it has an apple that's agreed already.
pub fn give_in_order(
  grid: Grid,
  found: [Spot],
  verdicts: [SetAside?],
  labelers: fn(Int) -> List<Text>,
) -> List<Spot> {
  require verdicts.size == found.size
  claim result.size == found.size
  claim every id: MarkId {
    result.sum(spot => spot.marks.count(mark => mark.id == id))
      == found.sum(spot => spot.marks.count(mark => mark.id == id))
  }

  claim every number, spot in result { is_kept_or_given(found[number], spot, verdicts[number]) }

  var spots = copy found
  atlas = Atlas(grid.tile_size, List.filled_by(found.size, number => {
    extent_of(found[number], verdicts[number]?.rects else [])
  }))

  for number, spot in found {
    verdict = verdicts[number] else continue
    if spot.outcome is not :disputed(_) { continue }
    others = neighbors_of(spots, atlas, number)
    if others.find_agreed(verdict.rects) is not none { continue }
    grades = others.grade(grid, spot, verdict.rects, labelers)
    spots[number].review(grid, verdict.reviewer, verdict.rects, grades)
  }

  spots
}

pub spec fn is_kept_or_given(found: Spot, spot: Spot, given: SetAside?) -> Bool {
  spot.marks == found.marks
    and (spot == found
      or (found.outcome is :disputed(_)
        and spot.outcome is :reviewed(verdict)
        and given is some(kept)
        and kept.reviewer == verdict.reviewer
        and kept.rects == verdict.rects))
}

// What the other spots have within this one's extent. `atlas` has each spot's.
fn neighbors_of(spots: [Spot], atlas: Atlas, number: Size) -> Neighbors {
  var others = Neighbors { region: atlas.extents[number] }
  for other in atlas.overlapping(others.region) {
    if other != number { others.add(spots[other]) }
  }

  others
}

fn gone_apples(grid: Grid, found: [Spot], earlier: [SetAside]) -> List<Rect> {
  claim every apple: Rect {
    if is_gone(apple, found, earlier) { result.has(apple) }
  }

  remaining = Set.of(found.map(spot => mark_ids_of(spot)))
  agreed = Atlas(grid.tile_size, agreed_boxes(found))
  earlier
    .filter(verdict => not remaining.has(verdict.mark_ids))
    .flat_map(verdict => verdict.rects)
    .filter(apple => not has_alike(agreed, apple))
}

fn agreed_boxes(spots: [Spot]) -> List<Rect> {
  claim every box in result {
    any spot in spots { spot.outcome == :agreed(box) }
  }

  spots.filter_map(spot => if spot.outcome is :agreed(box) { some(box) } else { none })
}

fn has_alike(atlas: Atlas, rect: Rect) -> Bool {
  claim if result {
    any extent in atlas.extents { share_half(extent, rect) }
  }

  atlas.overlapping(rect).any(number => are_alike(atlas.extents[number], rect))
}

// For each spot, the position of the verdict about just its marks, if there is one.
fn positions_for(spots: [Spot], verdicts: [SetAside]) -> List<Size?> {
  claim result.size == spots.size
  claim every number, position in result {
    if position is some(at) {
      at < verdicts.size and verdicts[at].mark_ids == mark_ids_of(spots[number])
    }
  }

  var positions = Map<List<MarkId>, Size>()
  for at, verdict in verdicts { positions[verdict.mark_ids] = at }
  spots.map(spot => positions.get(mark_ids_of(spot)))
}

// The smallest rectangle around a spot and the apples that it may get. An agreed box lies among its
// marks.
fn extent_of(spot: Spot, apples: [Rect]) -> Rect { hull(apples + [spot.extent()]) }
