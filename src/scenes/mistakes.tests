// How each labeler's boxes are graded.
import server/scenarios
import ./steps {
  Team, add_picture, agreed, ids_in, label, matched_picture, p, pictures_of, review, tally_of,
  wait_for_matching, with_team,
}

with scenarios

test "the team gets each labeler's typical mistakes, once a reviewer has said who was right" {
  with_team(Team { meg, .. } => {
    plain = [(10, 10, 40, 40)]
    touching = [(100, 50, 50, 50), (150, 50, 50, 50)]
    hidden = [(10, 200, 40, 40), (100, 200, 40, 40)]
    _ = matched_picture(meg, plain[..] + touching + hidden, plain[..] + [(100, 50, 100, 50)])
    expect tally_of(meg, "bo").body
      == `{"name":"bo","tiles":1,"rejected_tiles":0,"good_boxes":1,"mistakes":[]}`

    for apples in [touching[..], hidden[..1], hidden[1..]] { review(meg, apples) }

    expect tally_of(meg, "ann").body
      == `{"name":"ann","tiles":1,"rejected_tiles":0,"good_boxes":5,"mistakes":[]}`
    expect tally_of(meg, "bo").json_at("mistakes")
      == `[{"kind":"missed","count":2},{"kind":"merged","count":1}]`
    expect tally_of(meg, "meg").status() == 404
  })
}

test "a box is good, and not extra, if a reviewer drew its apple in another spot" {
  with_team(Team { meg, .. } => {
    // Each drew one half of the apple, so their boxes are in different spots.
    _ = matched_picture(meg, [(50, 50, 25, 50)], [(75, 50, 25, 50)])
    review(meg, [(50, 50, 50, 50)])
    review(meg, [])
    expect tally_of(meg, "ann").int_at("good_boxes") == 1
    expect tally_of(meg, "bo").int_at("good_boxes") == 1
    expect not tally_of(meg, "bo").contains("extra")
  })
}

test "nobody has missed an apple that they drew in another spot" {
  with_team(Team { meg, .. } => {
    _ = matched_picture(meg, [(50, 50, 25, 50)], [(75, 50, 25, 50)])
    review(meg, [(50, 50, 50, 50)])
    review(meg, [])
    for name in ["ann", "bo"] { expect tally_of(meg, name).json_at("mistakes") == "[]" }
  })
}

test "a box that was settled as extra stays so, but its apple wasn't missed too" {
  with_team(Team { meg, .. } => {
    _ = matched_picture(meg, [(50, 50, 25, 50)], [(75, 50, 25, 50)])
    review(meg, [])
    review(meg, [(50, 50, 50, 50)])
    expect ["ann", "bo"].map(name => tally_of(meg, name).json_at("mistakes"))
      == [`[{"kind":"extra","count":1}]`, "[]"]
  })
}

test "a slice of another spot's apple isn't a split of this spot's" {
  with_team(Team { meg, ann, bo, .. } => {
    id = add_picture(meg, 900, 500)

    // The right tile shows a thin slice of a large apple, just where a small one lies over it.
    small = (440, 234, 36, 36)
    for labeler in [ann, bo] {
      label(labeler, id, 0, [(154, 100, 300, 300), small])
      label(labeler, id, 1, [(0, 238, 6, 28), (0, 234, 28, 36)])
    }

    wait_for_matching(meg, id)
    expect agreed(meg, id) == [(154, 100, 300, 300)]
    review(meg, [small])
    expect tally_of(meg, "ann").json_at("mistakes") == "[]"
  })
}

test "a withdrawn picture's tile still counts for its labeler, and has no grades" {
  with_team(Team { meg, ann, .. } => {
    id = add_picture(meg)
    label(ann, id, 0, [p])
    expect meg.delete("/pictures/{id}").status() == 204
    expect tally_of(meg, "ann").body
      == `{"name":"ann","tiles":1,"rejected_tiles":0,"good_boxes":0,"mistakes":[]}`
    expect ids_in(pictures_of(meg, "ann")).is_empty()
  })
}
