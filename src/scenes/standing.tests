// Which verdicts stand when a picture is matched again after a rejection.
import server/scenarios
import ./steps {
  Drawn, Team, add_picture, agreed, answer, behind_first_apple, boxes_json, claim_dispute, correct,
  crash_and_restart, disputes_left, error_in, grades_of, job_in, label, label_last, matched_picture,
  p, q, r, reject, review, status_of, tally_of, wait_for_matching, with_team,
}

with scenarios

test "a rejection ends the disputes, and only a verdict about the same boxes outlasts it" {
  with_team(Team { meg, cy, rex, .. } => {
    id = matched_picture(meg, [p, q, r], [])
    review(rex, [p])
    review(rex, [])
    lost = job_in(claim_dispute(rex))
    _ = reject(meg, id, "bo")
    expect error_in(answer(rex, lost, [r])) == (409, "not_held")
    expect claim_dispute(rex).status() == 204 and grades_of(meg, "ann") == "0 good"

    crash_and_restart()
    label_last(meg, cy, id, [p])
    expect agreed(meg, id) == [p] and behind_first_apple(meg, id) == ["ann", "cy"]
    expect disputes_left(meg, id) == 1
    claimed = claim_dispute(rex)
    expect claimed.json_at("drawings.0.boxes") == boxes_json([r])
    expect answer(rex, job_in(claimed), [r]).status() == 204
    expect ["ann", "bo", "cy"].map(name => grades_of(meg, name))
      == ["2 good, 1 extra", "0 good, 1 missed", "1 good, 1 missed"]
  })
}

test "a verdict stands through one rejection after another, and is graded once each time" {
  with_team(Team { meg, cy, di, rex, .. } => {
    id = matched_picture(meg, [p], [])
    review(rex, [(102, 52, 50, 50)])
    for (name, next) in [("bo", cy), ("cy", di)] {
      _ = reject(meg, id, name)
      label_last(meg, next, id, [])
      expect status_of(meg, id) == "done" and agreed(meg, id) == [(102, 52, 50, 50)]
      expect behind_first_apple(meg, id) == ["ann", "rex"]
    }

    expect grades_of(meg, "ann") == "1 good"
    for name in ["bo", "cy", "di"] { expect grades_of(meg, name) == "0 good, 1 missed" }
  })
}

test "a verdict doesn't stand if its apple is agreed now, and doesn't come back later" {
  with_team(Team { meg, cy, di, rex, .. } => {
    small = (145, 95, 30, 30)
    id = matched_picture(meg, [p, small], [])
    review(rex, [])
    review(rex, [p])
    _ = reject(meg, id, "bo")
    label_last(meg, cy, id, [p])
    expect agreed(meg, id) == [p] and behind_first_apple(meg, id) == ["ann", "cy"]
    expect claim_dispute(rex).json_at("drawings.0.boxes") == boxes_json([small])

    _ = reject(meg, id, "cy")
    label_last(meg, di, id, [])
    expect agreed(meg, id).is_empty() and disputes_left(meg, id) == 2
  })
}

test "a reviewer is asked again if a verdict's apple is gone with a rejected box" {
  with_team(Team { meg, cy, rex, .. } => {
    small = (115, 65, 15, 15)
    id = matched_picture(meg, [small], [p])
    review(rex, [p], about: p)
    review(rex, [], about: small)
    _ = reject(meg, id, "bo")
    label_last(meg, cy, id, [])
    expect status_of(meg, id) == "reviewing" and disputes_left(meg, id) == 1
    expect agreed(meg, id).is_empty()

    review(rex, [p], about: small)
    expect status_of(meg, id) == "done" and agreed(meg, id) == [p]
  })
}

test "a verdict away from a gone apple stands, and the one beside it is graded afresh" {
  with_team(Team { meg, cy, rex, .. } => {
    whole = (0, 0, 500, 400)
    id = matched_picture(meg, [p, q], [whole])
    review(rex, [p], about: whole)
    review(rex, [], about: p)
    review(rex, [q], about: q)
    _ = reject(meg, id, "bo")
    label_last(meg, cy, id, [])
    expect agreed(meg, id) == [q] and behind_first_apple(meg, id) == ["ann", "rex"]
    expect disputes_left(meg, id) == 1

    review(rex, [p], about: p)
    expect ["ann", "cy"].map(name => grades_of(meg, name)) == ["2 good", "0 good, 2 missed"]
  })
}

test "an apple that the labelers now agree on isn't gone, so the verdict beside it stands" {
  with_team(Team { meg, cy, rex, .. } => {
    small = (145, 95, 30, 30)
    id = matched_picture(meg, [p, small], [])
    review(rex, [p], about: p)
    review(rex, [], about: small)
    _ = reject(meg, id, "bo")
    label_last(meg, cy, id, [p])
    expect status_of(meg, id) == "done" and agreed(meg, id) == [p]
    expect behind_first_apple(meg, id) == ["ann", "cy"]
  })
}

test "a verdict outlasts two rejections before the next matching, but not a withdrawal" {
  withdraws = each(true, false)
  with_team(Team { meg, ann, bo, cy, di, rex } => {
    id = add_picture(meg, 900, 400)
    label(ann, id, 0, [p])
    label(ann, id, 1, [])
    label(bo, id, 0, [])
    label(cy, id, 1, [])
    wait_for_matching(meg, id)
    review(rex, [p])
    for name in ["bo", "cy"] { _ = reject(meg, id, name) }
    if withdraws {
      expect meg.delete("/pictures/{id}").status() == 204 and grades_of(meg, "ann") == "0 good"
      expect tally_of(meg, "bo").int_at("rejected_tiles") == 1
      label(bo, add_picture(meg, 900, 400), 0, [])
    } else {
      for tile in 0..2 { label(di, id, tile, []) }
      wait_for_matching(meg, id)
      expect status_of(meg, id) == "done" and behind_first_apple(meg, id) == ["ann", "rex"]
    }
  })
}

test "a verdict doesn't stand if a correction has left its apple outside the picture" {
  width = each(32, 33)
  with_team(Team { meg, ann, bo, cy, di, rex } => {
    id = add_picture(meg, 900, 400)
    label(ann, id, 0, [(480, 100, 32, 50)])
    for tile in 0..2 { label(bo, id, tile, []) }
    label(cy, id, 1, [])
    wait_for_matching(meg, id)
    review(rex, [(480, 100, width, 50)])
    for name in ["bo", "cy"] { _ = reject(meg, id, name) }

    _ = correct(meg, id, `{"width":512}`)
    label_last(meg, di, id, [])
    if width == 32 {
      expect status_of(meg, id) == "done" and agreed(meg, id) == [(480, 100, 32, 50)]
    } else {
      expect agreed(meg, id).is_empty() and job_in(claim_dispute(rex)) == :dispute(id, 0)
    }
  })
}

test "a verdict doesn't stand if even one of its apples is outside the corrected picture" {
  width = each(32, 33)
  with_team(Team { meg, ann, bo, cy, di, rex } => {
    id = add_picture(meg, 900, 400)
    label(ann, id, 0, [(480, 100, 32, 110)])
    for tile in 0..2 { label(bo, id, tile, []) }
    label(cy, id, 1, [])
    wait_for_matching(meg, id)
    apples: List<Drawn> = [(480, 100, 32, 50), (480, 160, width, 50)]
    review(rex, apples)
    for name in ["bo", "cy"] { _ = reject(meg, id, name) }

    _ = correct(meg, id, `{"width":512}`)
    label_last(meg, di, id, [])
    if width == 32 {
      expect status_of(meg, id) == "done" and agreed(meg, id) == apples
    } else {
      expect status_of(meg, id) == "reviewing" and disputes_left(meg, id) == 1
      expect agreed(meg, id).is_empty()
    }
  })
}

test "an apple that the labelers had agreed isn't gone, so an empty verdict on a piece stands" {
  with_team(Team { meg, ann, bo, cy, di, rex } => {
    id = add_picture(meg, 900, 400)
    apple = (380, 50, 100, 100)
    for labeler in [ann, bo] { label(labeler, id, 0, [apple]) }
    label(cy, id, 1, [(5, 95, 10, 10)])
    label(di, id, 1, [])
    wait_for_matching(meg, id)
    review(rex, [], about: (453, 95, 10, 10))
    expect agreed(meg, id) == [apple]

    for name in ["ann", "bo"] { _ = reject(meg, id, name) }
    label(cy, id, 0, [])
    label_last(meg, di, id, [])
    expect status_of(meg, id) == "done" and agreed(meg, id).is_empty()
  })
}
