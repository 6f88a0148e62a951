// What the team gets once a picture's tiles are done.
import server/scenarios
import ./steps {
  Drawn, Team, add_picture, agreed, boxes_json, claim_dispute, disputes_left, label, label_last,
  matched_picture, review, status_of, wait_for_matching, with_team,
}

with scenarios

test "the team gets the same boxes whichever labeler reports first" {
  ann_is_first = each(true, false)
  with_team(Team { meg, ann, bo, .. } => {
    id = add_picture(meg, 900, 500)
    for is_ann in [ann_is_first, not ann_is_first] {
      expect status_of(meg, id) == "labeling" and agreed(meg, id).is_empty()
      if is_ann {
        label(ann, id, 0, [(10, 20, 50, 60), (400, 100, 112, 150)])
        label(ann, id, 1, [(0, 100, 120, 150), (402, 440, 50, 60)])
      } else {
        label(bo, id, 0, [(402, 100, 110, 150), (12, 22, 50, 60)])
        label(bo, id, 1, [(402, 440, 50, 60), (0, 100, 124, 150)])
      }
    }

    wait_for_matching(meg, id)
    expect status_of(meg, id) == "done"
    expect agreed(meg, id) == [(11, 21, 50, 60), (401, 100, 169, 150), (850, 440, 50, 60)]
    results = meg.get("/pictures/{id}/boxes")
    expect results.int_at("apples.1.support.size") == 4
    expect [0, 1, 2, 3].map(at => results.int_at("apples.1.support.{at}.number")) == [1, 0, 0, 1]
    expect ann.get("/pictures/{id}/boxes").status() == 403
  })
}

test "a disputed apple isn't among the agreed boxes" {
  with_team(Team { meg, ann, bo, .. } => {
    id = add_picture(meg, 400, 300)
    label(ann, id, 0, [(10, 10, 50, 50), (100, 10, 50, 50)])
    label_last(meg, bo, id, [(10, 10, 50, 50)])
    expect status_of(meg, id) == "reviewing" and disputes_left(meg, id) == 1
    expect agreed(meg, id) == [(10, 10, 50, 50)]
  })
}

// Ann and Bo both send these boxes for a picture's two tiles. Matching may agree only real apples,
// and a reviewer has to be able to draw the rest.
fn check_apples(height: Int, left: [Drawn], right: [Drawn], apples: [Drawn]) {
  with_team(Team { meg, ann, bo, rex, .. } => {
    id = add_picture(meg, 900, height)
    for labeler in [ann, bo] {
      label(labeler, id, 0, left)
      label(labeler, id, 1, right)
    }

    wait_for_matching(meg, id)
    expect agreed(meg, id).filter(box => not apples.has(box)) == []

    missing = apples.filter(apple => not agreed(meg, id).has(apple))
    if not missing.is_empty() { review(rex, missing) }

    expect status_of(meg, id) == "done" and agreed(meg, id).sorted() == apples.sorted()
  })
}

test "two apples behind a third aren't agreed as one wide box and a false apple" {
  from = each(0, 1)  // with and without the one in front
  left: List<Drawn> = [(368, 104, 144, 206), (443, 302, 69, 130), (261, 199, 251, 285)]
  right: List<Drawn> = [(0, 104, 126, 206), (0, 158, 293, 298), (0, 347, 67, 131)]
  apples: List<Drawn> = [(368, 104, 206, 206), (443, 158, 298, 298), (261, 199, 254, 285)]
  check_apples(500, left[from..], right[from..], apples[from..])
}

test "two apples behind a third aren't agreed as one if the left one stops at the tile's edge" {
  check_apples(
    500,
    [(358, 76, 154, 262), (444, 330, 68, 90), (303, 244, 207, 219)],
    [(0, 76, 172, 262), (0, 244, 204, 183), (0, 353, 62, 106)],
    [(358, 76, 262, 262), (444, 244, 208, 183), (303, 244, 207, 219)],
  )
}

test "two apples that meet at a tile's edge aren't agreed as three" {
  check_apples(
    400,
    [(208, 50, 300, 300), (452, 80, 60, 240)],
    [(0, 80, 60, 240), (4, 50, 300, 300)],
    [(208, 50, 300, 300), (452, 50, 300, 300)],
  )
}

test "a box that's under a tenth of another doesn't join it, so an apple can be agreed too wide" {
  with_team(Team { meg, rex, .. } => {
    small = (195, 140, 30, 30)
    id = matched_picture(meg, [(100, 100, 100, 100), small], [(100, 100, 125, 100)])
    expect agreed(meg, id) == [(100, 100, 113, 100)] and disputes_left(meg, id) == 1
    claimed = claim_dispute(rex)
    expect claimed.int_at("drawings.size") == 1
    expect claimed.json_at("drawings.0.boxes") == boxes_json([small])
  })
}
