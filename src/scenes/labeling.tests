// Claiming tiles and reporting them.
import tasks
import server/scenarios { move_clock, wait }
import ./steps {
  Team, add_picture, agreed, answer, box_json, claim_dispute, claim_tile, disable, enable, error_in,
  id_of, job_in, label, log_in, matched_picture, p, status_of, tally_of, tiles_left, url_of,
  wait_for_matching, with_key, with_team,
}

with scenarios

test "a tile goes to two labelers, who hold one each until they give it back" {
  with_team(Team { meg, ann, bo, cy, rex, .. } => {
    expect claim_tile(ann).status() == 204
    id = add_picture(meg, 900, 500)
    expect [ann, ann, bo].map(labeler => claim_tile(labeler).int_at("tile")) == [0, 0, 0]

    second = claim_tile(cy)
    expect second.text_at("picture") == id and second.text_at("url") == url_of("a")
    expect second.json_at("region") == box_json((448, 0, 452, 500))

    for labeler in [ann, cy] { expect labeler.delete("/tiles/claim").status() == 204 }
    expect [cy, ann].map(labeler => claim_tile(labeler).int_at("tile")) == [0, 1]
    expect claim_tile(meg).status() == 403 and claim_tile(rex).status() == 403
  })
}

test "when four labelers claim the only tile at once, two get it" {
  with_team(["ann", "bo", "cy", "di"], Team { meg, ann, bo, cy, di, .. } => {
    labelers = [ann, bo, cy, di]
    _ = add_picture(meg, 500, 500)
    statuses = simulate(only: [], () => tasks.map_index(4, at => claim_tile(labelers[at]).status()))
    expect statuses.sorted() == [200, 200, 204, 204]
  })
}

test "a tile is finished by two different labelers" {
  with_team(Team { meg, ann, bo, .. } => {
    id = add_picture(meg, 900, 500)
    label(bo, id, 0, [(10, 10, 50, 50)])
    expect error_in(answer(bo, :tile(id, 0), [])) == (409, "not_held")
    label(ann, id, 0, [])
    expect tiles_left(meg, id) == 1

    label(ann, id, 1, [])
    expect claim_tile(ann).status() == 204
    label(bo, id, 1, [])
    expect tiles_left(meg, id) == 0
  })
}

test "a bad report is refused whole, and the labeler keeps the tile" {
  with_team(Team { meg, ann, .. } => {
    id = add_picture(meg, 400, 300)
    expect answer(ann, :tile(id, 0), []).status() == 409
    expect claim_tile(ann).status() == 200
    for tile in [-1, 1, Int.max_value()] { expect answer(ann, :tile(id, tile), []).status() == 409 }
    expect answer(ann, :tile("none", 0), []).status() == 404

    for bad in [
      (-1, 0, 5, 5),
      (0, 0, 0, 5),
      (1, 0, 400, 5),
      (0, 1, 5, 300),
      (0, 0, 5, Int.max_value()),
    ] {
      expect answer(ann, :tile(id, 0), [(0, 0, 5, 5), bad]).status() == 400
    }

    expect answer(ann, :tile(id, 0), List.filled(201, (0, 0, 5, 5))).status() == 400
    expect answer(ann, :tile(id, 0), List.filled(200, (0, 0, 400, 300))).status() == 204
  })
}

test "a late report counts, unless someone has taken its place" {
  with_team(Team { meg, ann, bo, cy, .. } => {
    id = add_picture(meg, 400, 300)
    expect [ann, bo, cy].map(labeler => claim_tile(labeler).status()) == [200, 200, 204]

    move_clock(31m)
    label(cy, id, 0, [])
    expect error_in(answer(ann, :tile(id, 0), [])) == (409, "not_held")
    expect answer(bo, :tile(id, 0), []).status() == 204
  })
}

test "a job says that it's held for 30 minutes" {
  with_team(Team { meg, ann, .. } => {
    _ = matched_picture(meg, [(10, 10, 40, 40)], [])
    expect claim_dispute(meg).is_time_near("held_until", 30m)
    _ = add_picture(meg, 900, 500, "b")
    expect claim_tile(ann).is_time_near("held_until", 30m)
  })
}

// This runs many times, with a crash, a power loss or a disk fault at each write in turn.
test "whatever fails, two reports at once are each counted once, and the picture gets matched" {
  set_time_limit(5m)
  with_team(["ann", "bo"], Team { meg, ann, bo, .. } => {
    labelers = [ann, bo]
    id = add_picture(meg, 400, 300)
    for labeler in labelers { expect claim_tile(labeler).status() == 200 }
    boxes = [(10, 10, 40, 40)]
    replies = simulate(() => {
      sent = tasks.map_index(2, at => answer(with_key(labelers[at]), :tile(id, 0), boxes))
      wait(2s)  // Matching runs meanwhile.
      sent
    })

    // Only those who heard no yes try again, so an accepted report that was lost would show.
    for at, reply in replies {
      if reply.end is not :status(204) {
        expect answer(with_key(labelers[at]), :tile(id, 0), boxes).status() == 204
      }
    }

    wait_for_matching(meg, id)
    expect status_of(meg, id) == "done" and agreed(meg, id) == [(10, 10, 40, 40)]
    for name in ["ann", "bo"] {
      expect tally_of(meg, name).int_at("tiles") == 1
        and tally_of(meg, name).int_at("good_boxes") == 1
    }
  })
}

test "a labeler who is disabled keeps their tile, and can report it once they're let back" {
  with_team(Team { meg, ann, bo, cy, .. } => {
    id = add_picture(meg)
    label(ann, id, 0, [p])
    job = job_in(claim_tile(bo))
    expect disable(meg, id_of(meg, "bo")).status() == 204 and claim_tile(cy).status() == 204

    expect enable(meg, id_of(meg, "bo")).status() == 204
    expect answer(log_in("bo"), job, [p]).status() == 204
    wait_for_matching(meg, id)
    expect status_of(meg, id) == "done" and agreed(meg, id) == [p]
  })
}
