// What a reviewer is shown, and which verdicts are accepted.
import json
import tasks
import server/scenarios
import ./steps {
  Drawn, Team, add_picture, agreed, answer, box_json, boxes_json, claim_dispute, disputes_left,
  error_in, id_of, job_in, label, label_last, matched_picture, p, q, review, status_of, tally_of,
  url_of, wait_for_matching, with_team,
}

with scenarios

test "a reviewer is asked only about the spot where one saw two apples and another saw one" {
  with_team(Team { meg, ann, rex, .. } => {
    both = [(50, 50, 40, 40), (300, 200, 40, 40)]
    id = matched_picture(
      meg,
      both + [(100, 50, 100, 50)],
      both + [(100, 50, 60, 50), (160, 50, 40, 50)],
    )
    expect claim_dispute(ann).status() == 403

    claimed = claim_dispute(rex)
    expect claimed.text_at("reason") == "count" and claimed.int_at("drawings.size") == 2
    expect claimed.json_at("region") == box_json((68, 18, 164, 114))
    expect claimed.json_at("agreed_nearby") == boxes_json([(50, 50, 40, 40)])
    expect claim_dispute(meg).status() == 204
    expect error_in(answer(meg, job_in(claimed), [])) == (409, "not_held")

    expect answer(rex, job_in(claimed), [(100, 50, 50, 50), (150, 50, 50, 50)]).status() == 204
    expect error_in(answer(rex, job_in(claimed), [])) == (409, "not_held")
    expect status_of(meg, id) == "done" and claim_dispute(rex).status() == 204
    expect agreed(meg, id)
      == [(50, 50, 40, 40), (300, 200, 40, 40), (100, 50, 50, 50), (150, 50, 50, 50)]

    // Ann's box is as like one apple as the other, and supports just the first.
    results = meg.get("/pictures/{id}/boxes")
    expect [2, 3].map(at => results.int_at("apples.{at}.support.size")) == [2, 1]
    expect results.text_at("apples.3.reviewer") == id_of(meg, "rex")
  })
}

test "each kind of dispute goes to a reviewer, and the picture isn't done until all are settled" {
  with_team(Team { meg, ann, bo, .. } => {
    id = add_picture(meg, 900, 500)
    missed = (10, 10, 40, 40)
    whole = (10, 100, 80, 40)
    wide = (10, 200, 90, 40)
    cut = (300, 300, 212, 40)
    label(ann, id, 0, [missed, whole, wide, cut])
    label(bo, id, 0, [(10, 100, 40, 40), (50, 100, 40, 40), (10, 200, 40, 40), cut])
    for labeler in [ann, bo] { label(labeler, id, 1, []) }
    wait_for_matching(meg, id)

    for at, (reason, apple) in [
      ("missed", missed),
      ("count", whole),
      ("outline", wide),
      ("cut_off", cut),
    ] {
      expect status_of(meg, id) == "reviewing" and agreed(meg, id).size == at
      expect disputes_left(meg, id) == 4 - at

      // Ann's boxes are all right, but each counts only once it's settled.
      expect tally_of(meg, "ann").int_at("good_boxes") == at
      claimed = claim_dispute(meg)
      expect claimed.text_at("reason") == reason
      expect answer(meg, job_in(claimed), [apple]).status() == 204
    }

    expect status_of(meg, id) == "done" and claim_dispute(meg).status() == 204
    expect agreed(meg, id) == [missed, whole, wide, cut]
    expect tally_of(meg, "ann").body
      == `{"name":"ann","tiles":2,"rejected_tiles":0,"good_boxes":4,"mistakes":[]}`
  })
}

test "a dispute across two tiles is shown, supported and graded in the picture's pixels" {
  with_team(Team { meg, ann, bo, cy, di, .. } => {
    team = [ann, bo, cy, di]
    id = add_picture(meg, 900, 500)

    // Di alone leaves out an apple that both tiles show. Ann alone draws two other boxes.
    apple = (460, 450, 40, 40)
    near = (420, 410, 20, 20)
    label(team[0], id, 0, [apple, near, (10, 10, 20, 20)])
    label(team[1], id, 0, [(462, 450, 40, 40)])
    label(team[2], id, 1, [(12, 452, 40, 40)])
    label(team[3], id, 1, [])
    wait_for_matching(meg, id)

    claimed = claim_dispute(meg)
    expect claimed.text_at("reason") == "missed"
    expect claimed.text_at("url") == url_of("a")
    expect claimed.json_at("region") == box_json((428, 418, 106, 82))
    expect [0, 1, 2].map(at => claimed.json_at("drawings.{at}.tile"))
      == [(0, 0, 512, 500), (0, 0, 512, 500), (448, 0, 452, 500)].map(tile => box_json(tile))
    expect [0, 1, 2].map(at => claimed.json_at("drawings.{at}.boxes"))
      == [apple, (462, 450, 40, 40), (460, 452, 40, 40)].map(box => boxes_json([box]))
    expect claimed.json_at("disputed_nearby") == boxes_json([near])

    expect answer(meg, job_in(claimed), [apple]).status() == 204
    results = meg.get("/pictures/{id}/boxes")
    expect results.int_at("apples.0.support.size") == 3
    expect results.json_at("apples.0.support.2")
      == json.object().put("tile", 1).put("labeler", id_of(meg, "cy")).put("number", 0).finish()
    expect ["ann", "bo", "cy", "di"].map(name => tally_of(meg, name).int_at("good_boxes"))
      == [1, 1, 1, 0]
    expect ["ann", "bo", "cy"].all(name => tally_of(meg, name).int_at("mistakes.size") == 0)
    expect tally_of(meg, "di").json_at("mistakes") == `[{"kind":"missed","count":1}]`
    expect claim_dispute(meg).json_at("agreed_nearby") == boxes_json([apple])
  })
}

test "no box of a verdict can be drawn again, in it or in a later one" {
  with_team(Team { meg, .. } => {
    _ = matched_picture(meg, [(0, 0, 50, 90)], [(50, 0, 50, 90)])
    boxes: List<Drawn> = [(0, 0, 100, 30), (0, 30, 100, 30), (0, 60, 100, 30)]
    first = job_in(claim_dispute(meg))
    for box in boxes {
      expect error_in(answer(meg, first, boxes + [box])) == (400, "duplicate_box")
    }

    expect answer(meg, first, boxes).status() == 204

    second = job_in(claim_dispute(meg))
    for box in boxes {
      expect error_in(answer(meg, second, [box])) == (409, "already_agreed")
    }
  })
}

test "a verdict can't stray from its dispute or count an apple twice" {
  with_team(Team { meg, .. } => {
    id = matched_picture(meg, [(50, 50, 50, 50), (90, 50, 50, 50)], [(50, 50, 50, 50)])
    claimed = claim_dispute(meg)
    expect claimed.text_at("reason") == "missed"
    expect error_in(answer(meg, job_in(claimed), [(90, 50, 411, 50)])) == (400, "outside_picture")
    expect error_in(answer(meg, job_in(claimed), [(140, 50, 50, 50)])) == (400, "outside_dispute")
    expect error_in(answer(meg, job_in(claimed), [(90, 50, 50, 50), (92, 50, 50, 50)]))
      == (400, "duplicate_box")
    expect error_in(answer(meg, job_in(claimed), [(52, 50, 50, 50)])) == (409, "already_agreed")

    expect meg.delete("/disputes/claim").status() == 204
    expect error_in(answer(meg, job_in(claimed), [])) == (409, "not_held")
    review(meg, [])
    expect status_of(meg, id) == "done" and agreed(meg, id) == [(50, 50, 50, 50)]
  })
}

test "a verdict's box is a duplicate from seven tenths of the union" {
  with_team(Team { meg, .. } => {
    apple = (0, 0, 100, 50)
    id = matched_picture(meg, [apple, (0, 40, 100, 100)], [apple])
    job = job_in(claim_dispute(meg))
    below = (0, 60, 100, 50)
    expect error_in(answer(meg, job, [below, (0, 60, 70, 50)])) == (400, "duplicate_box")
    expect error_in(answer(meg, job, [below, (0, 0, 70, 50)])) == (409, "already_agreed")
    expect answer(meg, job, [below, (0, 60, 69, 50), (0, 0, 69, 50)]).status() == 204
    expect agreed(meg, id) == [(0, 0, 100, 50), (0, 60, 100, 50), (0, 60, 69, 50), (0, 0, 69, 50)]
  })
}

test "a verdict has up to 1,000 boxes" {
  with_team(Team { meg, .. } => {
    id = matched_picture(meg, [(0, 0, 400, 300)], [])
    job = job_in(claim_dispute(meg))
    boxes: List<Drawn> = List.filled_by(1_001, at => (at % 40 * 10, at / 40 * 10, 10, 10))
    expect answer(meg, job, boxes).status() == 400
    expect answer(meg, job, boxes[1..]).status() == 204
    expect meg.get("/pictures/{id}/boxes").int_at("apples.size") == 1_000
  })
}

test "two reviewers who draw the same apple at once add it once" {
  with_team(["ann", "bo", "rex"], Team { meg, ann, bo, rex, .. } => {
    reviewers = [meg, rex]
    id = add_picture(meg)
    label(ann, id, 0, [(50, 50, 25, 50)])
    label_last(meg, bo, id, [(75, 50, 25, 50)])
    claims = reviewers.map(reviewer => claim_dispute(reviewer))
    expect claims.all(claimed => claimed.int_at("disputed_nearby.size") == 1)

    statuses = simulate(only: [], () => {
      tasks.map_index(
        2,
        at => answer(reviewers[at], job_in(claims[at]), [(50, 50, 50, 50)]).status(),
      )
    })

    expect statuses.sorted() == [204, 409] and agreed(meg, id) == [(50, 50, 50, 50)]
  })
}

test "of two verdicts that a reviewer sends at once, one counts" {
  with_team(["ann", "bo"], Team { meg, ann, bo, .. } => {
    id = add_picture(meg)
    label(ann, id, 0, [(10, 10, 40, 40)])
    label_last(meg, bo, id, [])
    job = job_in(claim_dispute(meg))
    statuses = simulate(only: [], () => {
      tasks.map_index(2, at => answer(meg, job, [(10 + at, 10, 40, 40)]).status())
    })

    expect statuses.sorted() == [204, 409]
    expect agreed(meg, id) == [if statuses[0] == 204 { (10, 10, 40, 40) } else { (11, 10, 40, 40) }]
    expect tally_of(meg, "bo").json_at("mistakes") == `[{"kind":"missed","count":1}]`
  })
}

test "labelers can agree two boxes so close that a reviewer is refused them" {
  with_team(Team { meg, rex, .. } => {
    both: List<Drawn> = [(100, 100, 100, 100), (110, 105, 100, 100)]
    id = matched_picture(meg, both, both)
    expect status_of(meg, id) == "done" and agreed(meg, id) == both

    _ = matched_picture(meg, both, both[..1], "b")
    claimed = claim_dispute(rex)
    expect claimed.text_at("reason") == "count"
    expect error_in(answer(rex, job_in(claimed), both)) == (400, "duplicate_box")
  })
}

test "a verdict with several faults is refused for the first, and its boxes are checked in order" {
  with_team(Team { meg, rex, .. } => {
    disputed = (140, 50, 50, 50)
    outside = (490, 0, 20, 20)
    _ = matched_picture(meg, [p, disputed], [p])
    job = job_in(claim_dispute(rex))
    expect answer(rex, :dispute("none", 0), [outside]).status() == 404
    expect error_in(answer(meg, job, [outside])) == (409, "not_held")
    expect error_in(answer(rex, job, [p, q, outside])) == (400, "outside_picture")
    expect error_in(answer(rex, job, [p, q, p])) == (400, "outside_dispute")
    expect error_in(answer(rex, job, [p, p, q])) == (400, "duplicate_box")
    expect error_in(answer(rex, job, [disputed, p])) == (409, "already_agreed")
  })
}
