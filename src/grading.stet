// Compares what each labeler drew in a spot with the apples that were settled on there.
import json { Json }
import ./geometry { Rect }
import ./marks { Mark, related }
import ./tiling { Grid }

pub type Mistake =
  | missed  // an apple that they were shown at least half of, and didn't draw
  | extra   // a box with no apple
  | merged  // a box around several apples
  | split   // one of several boxes on one apple
  | too_large
  | too_small
  | misplaced  // a box of about the right size, in the wrong place

pub Mistake is Json

// A box, or an apple that was missed. It was good if there's no mistake.
pub data Grade { labeler: Text, mistake: Mistake? }

// `elsewhere` is the apples of other spots, which a reviewer can't draw again, and `spare` is those
// spots' marks that support no apple. `labelers` has each tile's labelers, including those who drew
// nothing here.
pub fn grade(
  grid: Grid,
  marks: [Mark],
  apples: [Rect],
  elsewhere: [Rect],
  spare: [Mark],
  labelers: fn(Int) -> List<Text>,
) -> List<Grade> {
  var grades = List<Grade>(), noticed = Set<((Int, Text), Rect)>()
  for report in marks.chunks_by(mark => mark.report()) {
    // A spot can span the picture, so each mark is compared only with the apples in its tile.
    tile = grid.tile(report[0].id.tile)
    near = apples.filter(apple => apple.overlaps(tile))
    others = elsewhere.filter(apple => apple.overlaps(tile))

    aims = aims_of(grid, report, near, others)
    unaimed = near.filter(apple => not aims.has(some(apple)))
    var seen = Set<Rect>()
    for at, mark in report {
      // A mark also covers any apple inside it that the labeler drew no box for.
      var covered = unaimed.filter(apple => apple.is_mostly_in(mark.rect))
      if aims[at] is some(aim) { covered.push(aim) }
      seen.extend(covered)
      mistake: Mistake? = match covered {
        [] => :extra
        [only] => if aims.count(aim => aim == some(only)) > 1 {
          :split
        } else {
          flaw(grid, mark, only)
        }
        else => :merged
      }

      grades.push(Grade { labeler: mark.id.labeler, mistake })
    }

    for apple in seen { noticed.add((report[0].report(), apple)) }
  }

  spare_by_report = spare.group_by(mark => mark.report())
  for apple in apples {
    for tile in grid.tiles_showing(apple) {
      for labeler in labelers(tile) {
        is_drawn = noticed.has(((tile, labeler), apple))
          or (spare_by_report.get((tile, labeler)) is some(theirs)
            and theirs.any(mark => mark.fits(grid, apple)))
        if not is_drawn { grades.push(Grade { labeler, mistake: :missed }) }
      }
    }
  }

  grades
}

// The apple that each mark of one report was meant for. A slice can lie inside two apples, so a
// mark that shares its apple with another moves to one that it fits and that has no mark yet.
fn aims_of(grid: Grid, report: [Mark], apples: [Rect], elsewhere: [Rect]) -> List<Rect?> {
  var aims = report.map(mark => aim_of(grid, mark, apples, elsewhere))
  var free = (apples + elsewhere).filter(apple => not aims.has(some(apple)))
  for at, mark in report {
    found = free.find_where(apple => mark.fits(grid, apple)) else continue
    if aims.count(aim => aim == aims[at]) > 1 { aims[at] = free.remove(found) }
  }

  aims
}

// The apple that a mark was most likely meant for. That's one that it fits if there is any, which
// may be another spot's.
fn aim_of(grid: Grid, mark: Mark, apples: [Rect], elsewhere: [Rect]) -> Rect? {
  fitting = apples.filter(apple => mark.fits(grid, apple))
    + elsewhere.filter(apple => mark.fits(grid, apple))
  if not fitting.is_empty() { return fitting.max_by(apple => mark.likeness_to(apple)) }
  best = try apples.max_by(apple => mark.likeness_to(apple))
  if mark.likeness_to(best) >= related { best } else { none }
}

fn flaw(grid: Grid, mark: Mark, apple: Rect) -> Mistake? {
  if mark.fits(grid, apple) { return none }
  (drawn, shown) = (mark.rect.area(), apple.shared_area(mark.window))
  if 2 * drawn >= 3 * shown {
    :too_large
  } else if 3 * drawn <= 2 * shown {
    :too_small
  } else {
    :misplaced
  }
}

// One labeler's record. A box is counted once its spot is settled.
pub data Tally {
  tiles: Int = 0,
  rejected_tiles: Int = 0,
  good: Int = 0,
  mistakes: Map<Mistake, Int> = Map(),
}

pub fn Tally.add(edit self, mistake: Mistake?) {
  if mistake is some(kind) { @mistakes.increment(kind) } else { @good += 1 }
}

// An earlier version's verdict may be regraded differently than it was counted. So where a box's
// grade isn't here, another box's goes in its place, and the number of boxes stays right.
pub fn Tally.take_back(edit self, grades: [Grade]) {
  var boxes_left = 0
  for grade in grades {
    if not @remove(grade.mistake) and grade.mistake != some(:missed) { boxes_left += 1 }
  }

  while boxes_left > 0 and @remove(none) { boxes_left -= 1 }
  for kind in Mistake.all {
    while kind != :missed and boxes_left > 0 and @remove(kind) { boxes_left -= 1 }
  }
}

// Returns false if there's no such grade.
fn Tally.remove(edit self, mistake: Mistake?) -> Bool {
  if mistake is some(kind) {
    count = @mistakes.get(kind) else return false
    if count > 1 { @mistakes[kind] = count - 1 } else { _ = @mistakes.swap_remove(kind) }
  } else {
    if @good == 0 { return false }
    @good -= 1
  }

  true
}

// The kinds of mistake that were made, with the commonest first.
pub fn Tally.typical(self) -> List<(Mistake, Int)> {
  Mistake.all.filter_map(kind => (kind, try @mistakes.get(kind))).sorted_by(((_, count)) => -count)
}
