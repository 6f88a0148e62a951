// What labelers and reviewers aren't told.
import json
import server/scenarios { wait }
import server/two_worlds
import ./steps {
  Team, add_picture, answer, boxes_json, claim_dispute, claim_tile, hire_team, id_of, label,
  matched_picture, wait_for_matching, with_server, with_team,
}

with scenarios

test "nothing that a labeler is sent depends on what another drew" {
  set_time_limit(2m)
  two_worlds.run(with_server, worlds => {
    Team { meg, ann, bo, cy, .. } = hire_team(["ann", "bo", "cy"])
    id = add_picture(meg, 900, 500)
    apple = (460, 20, 40, 40)
    expect claim_tile(ann).status() == 200
    _ = worlds.secretly_either(
      owner: meg,
      outsiders: [bo, cy],
      () => answer(ann, :tile(id, 0), [apple]),
      () => answer(ann, :tile(id, 0), [(10, 10, 30, 30), (100, 100, 30, 30)]),
    )

    // Bo gets Ann's tile, and Cy the one that overlaps it.
    expect [bo, cy].map(labeler => claim_tile(labeler).int_at("tile")) == [0, 1]
    expect answer(bo, :tile(id, 0), [(460, 20, 60, 40)]).status() == 400
    expect answer(bo, :tile(id, 0), [apple]).status() == 204
    expect answer(cy, :tile(id, 1), [(12, 20, 40, 40)]).status() == 204
    label(bo, id, 1, [(12, 20, 40, 40)])

    // By now, the picture is done in one world and has disputes in the other.
    wait(1m)
    for labeler in [bo, cy] {
      expect claim_tile(labeler).status() == 204
      expect answer(labeler, :dispute(id, 0), []).status() == 403
    }

    _ = add_picture(meg, 400, 300, "b")
    expect claim_tile(bo).status() == 200
  })
}

test "a tile's second labeler is sent just the tile, and a reviewer isn't told who drew what" {
  with_team(Team { meg, ann, bo, rex, .. } => {
    id = add_picture(meg, 400, 300)
    label(ann, id, 0, [(10, 20, 30, 40)])
    claimed = claim_tile(bo)
    expect json.parse(claimed.body).root().entries().map(entry => entry.name)
      == ["picture", "tile", "url", "region", "held_until"]
    expect answer(bo, :tile(id, 0), [(10, 20, 90, 40)]).status() == 204

    wait_for_matching(meg, id)
    dispute = claim_dispute(rex)
    expect dispute.int_at("drawings.size") == 2
    expect not dispute.contains(id_of(meg, "ann")) and not dispute.contains(id_of(meg, "bo"))
  })
}

test "the order of a dispute's drawings doesn't show who was hired first" {
  ann_is_wide = each(true, false)
  with_team(Team { meg, .. } => {
    narrow = [(10, 20, 30, 40)]
    wide = [(10, 20, 90, 40)]
    _ = if ann_is_wide {
      matched_picture(meg, wide, narrow)
    } else {
      matched_picture(meg, narrow, wide)
    }

    expect claim_dispute(meg).json_at("drawings.0.boxes") == boxes_json(narrow)
  })
}
