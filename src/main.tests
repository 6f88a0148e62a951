// These two tests try every route of the real server. The scenes about each subject are in scenes/.
import json
import server/access_test { Customer }
import server/request_search
import server/scenarios
import ./scenes/steps {
  add_picture, answer, change_password, claim_dispute, claim_tile, hire, id_of, job_in, log_in,
  post_rejection, post_worker, review, url_of, wait_for_matching, with_server,
}

with scenarios

// Takes a picture through every stage, and leaves a tile and a dispute held. The two tests below
// find each route by themselves, and copy these requests.
fn set_up_team(name: Str) -> Customer {
  meg = log_in("meg")
  boss = hire(meg, "{name}-boss", "manager")
  rex = hire(boss, "{name}-rex", "reviewer")
  labelers = [hire(boss, "{name}-ann", "labeler"), hire(boss, "{name}-bo", "labeler")]
  id = add_picture(boss, 400, 300, name)
  for at, labeler in labelers {
    job = job_in(claim_tile(labeler))
    boxes = [(10, 10, 40, 40), (100 + 100 * at, 0, 40, 40)]
    _ = answer(labeler, job, boxes)
  }

  wait_for_matching(boss, id)
  review(rex, [(100, 0, 140, 20), (100, 20, 140, 20)])
  _ = claim_dispute(rex)

  spoiled = add_picture(boss, name: "{name}-spoiled")
  careless = claim_tile(labelers[1])  // This may be of an earlier team's picture.
  _ = answer(labelers[1], job_in(careless), [])
  expect post_rejection(boss, careless.text_at("picture"), id_of(boss, "{name}-bo")).status() == 200
  expect boss.delete("/pictures/{spoiled}").status() == 204

  next = json.object().put("url", url_of("{name}-next")).put("tile_size", 400)
  next_id = boss.post("/pictures", next.put("width", 400).put("height", 300).finish()).text_at("id")
  moved = json.object().put("url", url_of("{name}-moved")).put("height", 350)
  _ = boss.patch("/pictures/{next_id}", moved.put("tile_size", 500).finish())
  spare = post_worker(boss, "{name}-spare", "labeler").text_at("id")
  _ = boss.put("/workers/{spare}/password", `{"password":"another one"}`)
  leaver = hire(boss, "{name}-leaver", "reviewer")
  _ = change_password(leaver, "{name}-leaver password", "another one")
  for labeler in labelers { _ = claim_tile(labeler) }
  Customer {
    people: [boss, rex, labelers[0], labelers[1]],
    refused: [
      (
        labelers[0],
        "/* except /tiles/claim /pictures/:id/tiles/:tile/report /login /logout /password /healthz",
      ),
      (
        rex,
        "/* except /disputes/claim /pictures/:id/disputes/:dispute/verdict /login /logout /password /healthz",
      ),
      (boss, "/tiles/claim"),
      (boss, "/pictures/:id/tiles/:tile/report"),
    ],
  }
}

test "each role is refused by every route but its own" {
  set_time_limit(5m)
  access_test.run(with_server, set_up_team, [:shared("/*")])
}

test "no sequence of requests breaks a rule or causes a panic" (seed: request_search.Seed) {
  set_time_limit(5m)
  request_search.run(with_server, seed, set_up_team)
}
