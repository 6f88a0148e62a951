// A spot is a group of marks, and what has been decided about it.
import server/store
import ./agreement { Reason }
import ./geometry { Rect }
import ./marks { Mark }
import ./tiling { Grid }

pub type Outcome = agreed(Rect) | disputed(Reason)

// The fields can only be set here, so that no other code can call a box agreed.
pub type Spot { pub readonly marks: List<Mark>, pub readonly outcome: Outcome }
  claim if @outcome is :agreed(_) { has_two_labelers(@marks) }

pub Spot is store.Row, Equal

pub fn has_two_labelers(marks: [Mark]) -> Bool {
  marks.any(mark => mark.id.labeler != marks[0].id.labeler)
}

pub fn Spot.new(grid: Grid, take marks: List<Mark>) -> Spot {
  claim result.marks == old marks

  outcome: Outcome = match agreement.judge(grid, marks) {
    :agreed(apple) => :agreed(apple)
    :disputed(reason) => :disputed(reason)
  }

  Spot { marks, outcome }
}

// An agreed box, and the marks that support it.
pub data Apple { rect: Rect, support: List<Mark> }

pub fn Spot.apples(self) -> List<Apple> {
  claim every apple in result { has_two_labelers(apple.support) }

  match @outcome {
    :agreed(rect) => [Apple { rect, support: @marks }]
    :disputed(_) => []
  }
}
