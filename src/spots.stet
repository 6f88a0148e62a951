// A spot is a group of marks, and what has been decided about it.
import server/store
import ./agreement { Reason }
import ./geometry { Rect, hull }
import ./grading { Grade }
import ./marks { Mark, MarkId }
import ./tiling { Grid }

// A reviewer's boxes. `supported` has an entry for each mark, which is the box that it supports.
// `grades` is what it added to the labelers' tallies, which earlier versions didn't save.
pub data Verdict {
  reviewer: Text,
  rects: List<Rect>,
  supported: List<Size?>,
  grades: List<Grade>? = none,
}

pub type Outcome = agreed(Rect) | disputed(Reason) | reviewed(Verdict)

// The fields can only be set here, so that no other code can call a box agreed.
pub type Spot { pub readonly marks: List<Mark>, pub readonly outcome: Outcome }
  claim if @outcome is :agreed(_) { has_two_labelers(@marks) }

pub Spot is store.Row, Equal

pub fn has_two_labelers(marks: [Mark]) -> Bool {
  marks.any(mark => mark.id.labeler != marks[0].id.labeler)
}

pub fn Spot.new(grid: Grid, take marks: List<Mark>) -> Spot {
  claim result.marks == old marks and result.outcome is not :reviewed(_)
  claim if result.outcome is :agreed(apple) { agreement.judge(grid, old marks) == :agreed(apple) }

  outcome: Outcome = match agreement.judge(grid, marks) {
    :agreed(apple) => :agreed(apple)
    :disputed(reason) => :disputed(reason)
  }

  Spot { marks, outcome }
}

pub fn Spot.extent(self) -> Rect { hull(@marks.map(mark => mark.rect)) }

// Settles a dispute with the apples that a reviewer sees there, which may be none.
pub fn Spot.review(edit self, grid: Grid, reviewer: Str, rects: [Rect], grades: [Grade]) {
  require @outcome is :disputed(_)
  claim @marks == old @marks
  claim @outcome is :reviewed(verdict) and verdict.reviewer == reviewer and verdict.rects == rects
  claim @outcome is :reviewed(verdict)
    and verdict.supported.size == @marks.size
    and every at, mark in @marks { verdict.supported[at] == best_fit(grid, mark, rects) }

  supported = @marks.map(mark => best_fit(grid, mark, rects))
  @outcome = :reviewed(Verdict { reviewer, rects, supported, grades })
}

// What the spot has added to the labelers' tallies. They only agree if nobody made a mistake.
pub fn Spot.grades(self) -> List<Grade> {
  match @outcome {
    :agreed(_) => @marks.map(mark => Grade { labeler: mark.id.labeler, mistake: none })
    :disputed(_) => []
    :reviewed(verdict) => verdict.grades else []
  }
}

spec fn could_support(grid: Grid, mark: Mark, rect: Rect) -> Bool {
  mark.rect.overlaps(rect) and mark.fits(grid, rect)
}

// Of the boxes that the mark fits, it supports the most alike, and the first of those in a tie. It
// supports none only if it fits none.
spec fn is_best_fit(grid: Grid, mark: Mark, rects: [Rect], choice: Size?) -> Bool {
  chosen = choice else return every rect in rects { not could_support(grid, mark, rect) }
  chosen < rects.size and could_support(grid, mark, rects[chosen]) and every at, rival in rects {
    if could_support(grid, mark, rival) {
      if at < chosen {
        mark.likeness_to(rival) < mark.likeness_to(rects[chosen])
      } else {
        mark.likeness_to(rival) <= mark.likeness_to(rects[chosen])
      }
    }
  }
}

fn best_fit(grid: Grid, mark: Mark, rects: [Rect]) -> Size? {
  claim is_best_fit(grid, mark, rects, result)

  var best: Size? = none
  for at, rect in rects {
    invariant is_best_fit(grid, mark, rects[..at], best)

    if not mark.rect.overlaps(rect) or not mark.fits(grid, rect) { continue }
    if best is some(rival) and mark.likeness_to(rects[rival]) >= mark.likeness_to(rect) { continue }
    best = at
  }

  best
}

// An agreed box, the marks that support it, and the reviewer who drew it if one did.
pub data Apple { rect: Rect, support: List<Mark>, reviewer: Text? }

pub fn Spot.apples(self) -> List<Apple> {
  claim every apple in result {
    match @outcome {
      :agreed(rect) => apple.rect == rect and has_two_labelers(apple.support)
      :disputed(_) => false
      :reviewed(verdict) => verdict.gave(apple)
    }
  }

  // No mark supports two apples.
  claim every id: MarkId {
    times_used(result, id) <= @marks.count(mark => mark.id == id)
  }

  match @outcome {
    :agreed(rect) => [Apple { rect, support: @marks, reviewer: none }]
    :disputed(_) => []
    :reviewed(verdict) => verdict.apples(@marks)
  }
}

pub spec fn times_used(apples: [Apple], id: MarkId) -> Int {
  apples.sum(apple => apple.support.count(mark => mark.id == id))
}

pub spec fn Verdict.gave(self, apple: Apple) -> Bool {
  apple.reviewer == some(@reviewer) and @rects.has(apple.rect)
}

fn Verdict.apples(self, marks: [Mark]) -> List<Apple> {
  claim every apple in result { @gave(apple) }

  // Each of the reviewer's boxes is an apple, with just the marks that chose it.
  claim result.size == @rects.size
  claim every number, apple in result {
    apple.rect == @rects[number] and every mark: Mark {
      apple.support.has(mark)
        == any at in 0..marks.size { marks[at] == mark and @supported[at] == some(number) }
    }
  }

  claim every id: MarkId { times_used(result, id) <= marks.count(mark => mark.id == id) }

  var apples = @rects.map(rect => Apple { rect, support: [], reviewer: @reviewer })
  for at, mark in marks {
    invariant every id: MarkId {
      times_used(apples, id) <= marks[..at].count(other => other.id == id)
    }

    if @supported[at] is some(chosen) { apples[chosen].support.push(mark) }
  }

  apples
}
