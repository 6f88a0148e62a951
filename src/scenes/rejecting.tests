// Rejecting a labeler's work in a picture. standing.tests has what becomes of its verdicts.
import tasks
import server/scenarios { wait }
import ./steps {
  Team, add_picture, agreed, answer, behind_first_apple, claim_dispute, claim_tile,
  crash_and_restart, disable, error_in, grades_of, id_of, ids_in, is_paused, job_in, label,
  label_last, matched_picture, p, pause, pictures_of, post_rejection, q, reject, resume, review,
  status_of, tally_of, tiles_left, wait_for_matching, with_key, with_team,
}

with scenarios

test "a rejected labeler loses their tile of that picture, and gets only other pictures'" {
  with_team(Team { meg, ann, bo, cy, .. } => {
    a = add_picture(meg, 900, 400)
    label(bo, a, 0, [])
    expect claim_tile(bo).int_at("tile") == 1
    expect reject(meg, a, "bo").int_at("tiles_left") == 2
    expect error_in(answer(bo, :tile(a, 1), [])) == (409, "not_held")
    expect claim_tile(bo).status() == 204

    expect error_in(post_rejection(meg, a, id_of(meg, "bo"))) == (409, "nothing_to_reject")
    expect tally_of(meg, "bo").int_at("rejected_tiles") == 1

    b = add_picture(meg, name: "b")
    claimed = claim_tile(bo)
    expect claimed.text_at("picture") == b and claimed.int_at("tile") == 0
    for labeler in [ann, cy] {
      for tile in 0..2 { label(labeler, a, tile, []) }
    }

    wait_for_matching(meg, a)
    expect status_of(meg, a) == "done"
  })
}

test "a rejection leaves everyone else's holds, and one that's refused changes nothing" {
  with_team(Team { meg, ann, bo, cy, .. } => {
    a = add_picture(meg)
    label(bo, a, 0, [q])
    expect claim_tile(ann).text_at("picture") == a
    b = add_picture(meg, name: "b")
    expect claim_tile(bo).text_at("picture") == b
    expect error_in(post_rejection(meg, a, id_of(meg, "ann"))) == (409, "nothing_to_reject")

    _ = reject(meg, a, "bo")
    expect answer(ann, :tile(a, 0), [p]).status() == 204
    label_last(meg, cy, a, [p])
    expect agreed(meg, a) == [p] and answer(bo, :tile(b, 0), []).status() == 204
  })
}

test "a report that's rejected as its picture is matched supports nothing, even after a restart" {
  with_team(Team { meg, ann, bo, cy, rex, .. } => {
    id = add_picture(meg, 900, 400)
    (left, right) = ([(480, 100, 32, 50)], [(32, 100, 60, 50)])
    label(ann, id, 0, left)
    label(ann, id, 1, right)
    label(bo, id, 0, [])
    label(cy, id, 1, right)
    _ = reject(meg, id, "bo")
    crash_and_restart()

    wait(1m)
    expect status_of(meg, id) == "labeling" and tiles_left(meg, id) == 1
    expect agreed(meg, id).is_empty() and claim_dispute(rex).status() == 204
    label_last(meg, cy, id, left)
    expect agreed(meg, id) == [(480, 100, 60, 50)]
    expect meg.get("/pictures/{id}/boxes").int_at("apples.0.support.size") == 4
  })
}

test "a rejection between pages skips no picture, and only a manager lists or rejects" {
  with_team(Team { meg, ann, bo, rex, .. } => {
    (a, b, c) = (add_picture(meg), add_picture(meg, name: "b"), add_picture(meg, name: "c"))
    for id in [a, b, c] { label(ann, id, 0, []) }
    for id in [a, b] { label(bo, id, 0, []) }
    first = pictures_of(meg, "bo", "?limit=1")
    expect ids_in(first) == [a]
    _ = reject(meg, a, "bo")
    expect ids_in(pictures_of(meg, "bo", "?limit=1&from={first.text_at("next")}")) == [b]
    expect ids_in(pictures_of(meg, "bo")) == [b] and ids_in(pictures_of(meg, "ann")) == [a, b, c]

    bo_id = id_of(meg, "bo")
    expect error_in(post_rejection(meg, c, bo_id)) == (409, "nothing_to_reject")
    expect post_rejection(meg, "none", bo_id).status() == 404
    for id in [id_of(meg, "rex"), "nobody"] {
      expect post_rejection(meg, b, id).status() == 404
      expect meg.get("/workers/{id}/pictures").status() == 404
    }

    for worker in [rex, ann] {
      expect post_rejection(worker, b, bo_id).status() == 403
      expect worker.get("/workers/{bo_id}/pictures").status() == 403
    }

    expect meg.delete("/pictures/{a}").status() == 204 and ids_in(pictures_of(meg, "ann")) == [b, c]
  })
}

test "a loose box is replaced once its labeler is rejected, and nobody's box counts twice" {
  with_team(Team { meg, ann, bo, cy, .. } => {
    id = matched_picture(meg, [p], [(90, 40, 70, 70)])
    expect status_of(meg, id) == "done" and agreed(meg, id) == [(95, 45, 60, 60)]

    expect reject(meg, id, "bo").int_at("tiles_left") == 1
    expect claim_tile(ann).status() == 204 and claim_tile(bo).status() == 204
    label_last(meg, cy, id, [p])
    expect status_of(meg, id) == "done" and agreed(meg, id) == [p]
    expect behind_first_apple(meg, id) == ["ann", "cy"]
    for name in ["ann", "bo", "cy"] {
      expect grades_of(meg, name) == "1 good" and tally_of(meg, name).int_at("tiles") == 1
      expect tally_of(meg, name).int_at("rejected_tiles") == if name == "bo" { 1 } else { 0 }
    }
  })
}

test "both labelers of a paused picture can be rejected, even one who is disabled" {
  with_team(Team { meg, bo, cy, di, .. } => {
    id = matched_picture(meg, [p], [p])
    expect status_of(meg, id) == "done" and pause(meg, id).status() == 204
    expect disable(meg, id_of(meg, "ann")).status() == 204
    for name in ["ann", "bo"] { _ = reject(meg, id, name) }
    expect is_paused(meg, id) and claim_tile(cy).status() == 204

    expect resume(meg, id).status() == 204 and claim_tile(bo).status() == 204
    label(cy, id, 0, [q])
    expect tiles_left(meg, id) == 1
    label_last(meg, di, id, [q])
    expect agreed(meg, id) == [q]
    expect grades_of(meg, "ann") == "1 good" and grades_of(meg, "bo") == "0 good"
  })
}

test "a rejection takes back just the grades that were given, and just that picture's" {
  with_team(Team { meg, ann, bo, rex, .. } => {
    (a, b) = (add_picture(meg), add_picture(meg, name: "b"))
    for id in [a, b] {
      label(ann, id, 0, [(50, 50, 25, 50)])
      label_last(meg, bo, id, [(75, 50, 25, 50)])
    }

    // In the first picture, Ann's box is good only because the second dispute is settled first.
    (first, second) = (claim_dispute(rex), claim_dispute(meg))
    expect answer(meg, job_in(second), [(50, 50, 50, 50)]).status() == 204
    expect answer(rex, job_in(first), []).status() == 204
    review(rex, [])
    expect grades_of(meg, "ann") == "1 good, 1 extra"

    _ = reject(meg, a, "bo")
    expect grades_of(meg, "ann") == "0 good, 1 extra" and grades_of(meg, "bo") == "1 good"
  })
}

test "whatever fails, a last report and a rejection at once leave no rejected box" {
  set_time_limit(5m)
  with_team(["ann", "bo", "cy"], Team { meg, ann, bo, cy, .. } => {
    (id, bo_id) = (add_picture(meg), id_of(meg, "bo"))
    label(bo, id, 0, [(90, 40, 70, 70), q])
    expect claim_tile(ann).status() == 200
    replies = simulate(() => {
      sent = tasks.map_index(2, at => {
        if at == 0 {
          answer(with_key(ann), :tile(id, 0), [p])
        } else {
          post_rejection(with_key(meg), id, bo_id)
        }
      })

      wait(2s)  // Matching runs meanwhile.
      sent
    })

    if replies[0].end is not :status(204) {
      expect answer(with_key(ann), :tile(id, 0), [p]).status() == 204
    }

    if replies[1].end is not :status(200) {
      expect post_rejection(with_key(meg), id, bo_id).status() == 200
    }

    expect status_of(meg, id) == "labeling" and agreed(meg, id).is_empty()
    expect claim_dispute(meg).status() == 204 and grades_of(meg, "ann") == "0 good"
    label_last(meg, cy, id, [p])
    expect status_of(meg, id) == "done" and agreed(meg, id) == [p]
    expect grades_of(meg, "ann") == "1 good" and tally_of(meg, "bo").int_at("rejected_tiles") == 1
  })
}

test "a verdict and two rejections at once count the verdict once, or not at all" {
  set_time_limit(5m)
  with_team(["ann", "bo", "cy", "rex"], Team { meg, ann, bo, cy, rex, .. } => {
    (id, bo_id) = (add_picture(meg), id_of(meg, "bo"))
    label(ann, id, 0, [p])
    label_last(meg, bo, id, [])
    job = job_in(claim_dispute(rex))
    verdict_at = each(0, 2)
    statuses = simulate(only: [], () => tasks.map_index(3, at => {
      if at == verdict_at {
        answer(rex, job, [p]).status()
      } else {
        post_rejection(meg, id, bo_id).status()
      }
    }))

    stands = statuses[verdict_at] == 204
    expect statuses.sorted() == [200, if stands { 204 } else { 409 }, 409]
    expect grades_of(meg, "ann") == "0 good" and tally_of(meg, "bo").int_at("rejected_tiles") == 1
    expect grades_of(meg, "bo") == if stands { "0 good, 1 missed" } else { "0 good" }
    label_last(meg, cy, id, [])
    expect status_of(meg, id) == if stands { "done" } else { "reviewing" }
    expect grades_of(meg, "ann") == if stands { "1 good" } else { "0 good" }
  })
}
