// Pausing a picture, and resuming it.
import tasks
import server/scenarios
import ./steps {
  Team, add_picture, agreed, answer, claim_dispute, claim_tile, crash_and_restart, disputes_left,
  error_in, hire, id_of, is_paused, job_in, label, label_last, matched_picture, p, pause,
  post_picture, q, resume, status_of, tally_of, url_of, wait_for_matching, with_team,
}

with scenarios

test "reviewers get past a paused picture, even after a restart, until it's resumed" {
  with_team(Team { meg, rex, .. } => {
    (a, b) = (matched_picture(meg, [p, q], []), matched_picture(meg, [p, q], [], "b"))
    lost = job_in(claim_dispute(rex))
    expect lost == :dispute(a, 0)
    expect pause(meg, a).status() == 204
    expect error_in(answer(rex, lost, [])) == (409, "not_held")
    next = job_in(claim_dispute(rex))
    expect next == :dispute(b, 0)
    expect status_of(meg, a) == "reviewing" and disputes_left(meg, a) == 2
    expect is_paused(meg, a) and not is_paused(meg, b)

    expect answer(rex, next, []).status() == 204
    crash_and_restart()
    expect is_paused(meg, a) and job_in(claim_dispute(rex)) == :dispute(b, 1)
    expect rex.delete("/disputes/claim").status() == 204
    expect resume(meg, a).status() == 204
    expect job_in(claim_dispute(rex)) == :dispute(a, 0)
  })
}

test "a pause keeps a tile's report, and its labeler doesn't get the tile again" {
  with_team(Team { meg, ann, bo, .. } => {
    id = add_picture(meg)
    label(ann, id, 0, [p])
    expect pause(meg, id).status() == 204 and pause(meg, id).status() == 204
    expect claim_tile(bo).status() == 204

    expect resume(meg, id).status() == 204
    expect claim_tile(ann).status() == 204
    label_last(meg, bo, id, [p])
    expect status_of(meg, id) == "done" and agreed(meg, id) == [p]
    results = meg.get("/pictures/{id}/boxes")
    expect results.int_at("apples.0.support.size") == 2
    expect [0, 1].map(at => results.text_at("apples.0.support.{at}.labeler")).sorted()
      == [id_of(meg, "ann"), id_of(meg, "bo")].sorted()
  })
}

test "only a manager pauses or resumes a picture, and a paused one can be withdrawn" {
  with_team(Team { meg, ann, rex, .. } => {
    id = add_picture(meg)
    for worker in [rex, ann] {
      expect pause(worker, id).status() == 403 and resume(worker, id).status() == 403
    }

    expect pause(meg, "none").status() == 404 and resume(meg, "none").status() == 404
    expect pause(meg, id).status() == 204 and meg.delete("/pictures/{id}").status() == 204

    again = post_picture(meg, url_of("a"), 500, 400)
    expect again.status() == 201 and again.json_at("is_paused") == "false"
    expect claim_tile(ann).text_at("picture") == again.text_at("id")
  })
}

test "a last report and a pause at once lose no work, and a paused picture is still matched" {
  with_team(["ann", "bo"], Team { meg, ann, bo, .. } => {
    id = add_picture(meg, 400, 300)
    boxes = [(10, 10, 40, 40)]
    label(ann, id, 0, boxes + [(100, 10, 40, 40)])
    expect claim_tile(bo).status() == 200

    report_at = each(0, 1)
    replies = simulate(only: [], () => tasks.map_index(2, at => {
      if at == report_at { answer(bo, :tile(id, 0), boxes) } else { pause(meg, id) }
    }))

    expect replies[1 - report_at].status() == 204
    if replies[report_at].status() == 204 {
      wait_for_matching(meg, id)
      expect is_paused(meg, id) and status_of(meg, id) == "reviewing"
      expect agreed(meg, id) == [(10, 10, 40, 40)] and claim_dispute(meg).status() == 204
      expect error_in(meg.delete("/pictures/{id}")) == (409, "already_labeled")
      expect resume(meg, id).status() == 204
    } else {
      expect error_in(replies[report_at]) == (409, "not_held")
      expect status_of(meg, id) == "labeling" and resume(meg, id).status() == 204
      label_last(meg, bo, id, boxes)
    }

    // Spot 0 is the agreed apple.
    expect job_in(claim_dispute(meg)) == :dispute(id, 1)
      and tally_of(meg, "bo").int_at("tiles") == 1
  })
}

test "whatever fails, a pause, a verdict and a claim at once leave nobody with a paused job" {
  set_time_limit(5m)
  with_team(["ann", "bo", "rex"], Team { meg, ann, bo, rex, .. } => {
    sue = hire(meg, "sue", "reviewer")
    id = add_picture(meg)
    label(ann, id, 0, [(10, 10, 40, 40), (100, 10, 40, 40)])
    label_last(meg, bo, id, [])
    job = job_in(claim_dispute(rex))
    replies = simulate(() => tasks.map_index(3, at => match at {
      0 => answer(rex, job, [(10, 10, 40, 40)])
      1 => pause(meg, id)
      else => claim_dispute(sue)
    }))

    if replies[1].end is not :status(204) { expect pause(meg, id).status() == 204 }
    expect is_paused(meg, id)
    for reviewer in [rex, sue] {
      expect claim_dispute(reviewer).status() == 204
      for number in 0..2 {
        expect error_in(answer(reviewer, :dispute(id, number), [])) == (409, "not_held")
      }
    }

    settled = agreed(meg, id).size
    if replies[0].end is :status(204) { expect settled == 1 }
    if replies[0].end is :status(409) { expect settled == 0 }
    expect resume(meg, id).status() == 204 and job_in(claim_dispute(rex)) == :dispute(id, settled)
  })
}
