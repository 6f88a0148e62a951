// Answers and claims that are repeated with their idempotency key.
import json
import random
import server/scenarios { TestClient }
import ./steps {
  Drawn, Job, Team, add_picture, agreed, answer, box_in, box_of, boxes_json, claim_dispute,
  claim_tile, crash_and_restart, disputes_left, error_in, id_of, job_in, label, label_last,
  labeler_names, matched_picture, p, pause, post_rejection, q, reject, resume, status_of, tally_of,
  wait_for_matching, with_key, with_team,
}

with scenarios

test "whatever fails, a verdict is counted once" {
  set_time_limit(5m)
  with_team(["ann", "bo"], Team { meg, ann, bo, .. } => {
    boxes = [(10, 10, 40, 40)]
    id = add_picture(meg)
    label(ann, id, 0, boxes)
    label_last(meg, bo, id, [])
    job = job_in(claim_dispute(meg))
    reply = simulate(() => answer(with_key(meg), job, boxes))
    if reply.end is :status(204) { expect status_of(meg, id) == "done" }

    expect answer(with_key(meg), job, boxes).status() == 204
    expect status_of(meg, id) == "done" and agreed(meg, id) == [(10, 10, 40, 40)]
    expect tally_of(meg, "bo").json_at("mistakes") == `[{"kind":"missed","count":1}]`
  })
}

test "an accepted verdict can be repeated after a rejection, even by the holder of a new dispute" {
  with_region = each(false, true)
  with_team(Team { meg, cy, rex, .. } => {
    id = matched_picture(meg, [p], [])
    first = claim_dispute(rex)
    region: Text? = if with_region { first.json_at("region") } else { none }
    expect answer(with_key(rex), job_in(first), [p], region).status() == 204
    _ = reject(meg, id, "ann")
    label_last(meg, cy, id, [(300, 300, 40, 40)])
    second = job_in(claim_dispute(rex))
    expect second == :dispute(id, 0)

    expect answer(with_key(rex), job_in(first), [p], region).status() == 204
    expect disputes_left(meg, id) == 1 and agreed(meg, id).is_empty()
    expect answer(rex, second, [(300, 300, 40, 40)]).status() == 204
  })
}

// All that a manager can see of the work.
fn all_work(manager: TestClient, id: Str, labeler_ids: [Text]) -> List<Text> {
  [manager.get("/pictures/{id}/boxes").body]
    + labeler_ids.map(labeler => manager.get("/workers/{labeler}/mistakes").body)
}

test "whatever happens to a picture, its accepted answers can be repeated, and change nothing" {
  set_time_limit(5m)
  seed = each(0..10)
  with_team(Team { meg, ann, bo, cy, di, rex } => {
    id = add_picture(meg)
    (labelers, ids) = ([ann, bo, cy, di], labeler_names.map(name => id_of(meg, name)))
    var rng = random.new(u64(seed)), accepted = List<(TestClient, Job, Drawn)>()
    for step in 0..60 {
      who = rng.below(4)
      match if step == 59 { 0 } else { rng.between(1, 30) } {
        0 => _ = (post_rejection(meg, id, ids[who]), meg.delete("/pictures/{id}"))
        1 => crash_and_restart()
        2 => _ = pause(meg, id)
        3..=6 => _ = resume(meg, id)
        7 => _ = meg.patch("/pictures/{id}", json.object().put("width", 200 + step).finish())
        8..=14 => if status_of(meg, id) != "labeling" { _ = post_rejection(meg, id, ids[who]) }
        else => {
          is_review = status_of(meg, id) == "reviewing"
          worker = if is_review { copy rex } else { copy labelers[who] }
          claimed = if is_review { claim_dispute(worker) } else { claim_tile(worker) }

          // Rex often keeps a dispute for later, so that his repeats meet one that he holds.
          if claimed.status() == 200 and (not is_review or rng.chance(0.5)) {
            keyed = worker.with_header("idempotency-key", "step {step}")
            box = if is_review {
              box_in(claimed, "drawings.0.boxes.0")
            } else {
              box_of(labeler_names[who])
            }

            expect answer(keyed, job_in(claimed), [box]).status() == 204
            accepted.push((keyed, job_in(claimed), box))
            wait_for_matching(meg, id)
          }
        }
      }

      before = all_work(meg, id, ids)
      for (keyed, job, box) in accepted { expect answer(keyed, job, [box]).status() == 204 }
      expect all_work(meg, id, ids) == before
    }

    expect accepted.size >= 2
  })
}

test "a repeated claim shows no box that has been rejected since" {
  with_team(Team { meg, cy, rex, .. } => {
    id = matched_picture(meg, [], [q])
    first = claim_dispute(with_key(rex))
    expect rex.delete("/disputes/claim").status() == 204
    expect claim_dispute(with_key(rex)).body == first.body

    _ = reject(meg, id, "bo")
    expect error_in(claim_dispute(with_key(rex))) == (409, "not_held")
    label_last(meg, cy, id, [p])
    expect error_in(claim_dispute(with_key(rex))) == (409, "not_held")

    // A reviewer whose reply was lost can still get it.
    retrying = rex.with_header("idempotency-key", "another key")
    second = claim_dispute(retrying)
    expect claim_dispute(retrying).body == second.body
    expect claim_dispute(with_key(rex)).json_at("drawings.0.boxes") == boxes_json([p])

    _ = reject(meg, id, "cy")
    expect meg.delete("/pictures/{id}").status() == 204
    expect error_in(claim_dispute(retrying)) == (409, "not_held")
    expect claim_dispute(with_key(meg)).status() == 204
      and claim_dispute(with_key(meg)).status() == 204
  })
}
