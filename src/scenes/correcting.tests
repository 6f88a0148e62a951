// Correcting a picture's URL or size.
import json
import tasks
import server/scenarios
import ./steps {
  Team, add_picture, agreed, answer, box_json, claim_dispute, claim_tile, correct,
  crash_and_restart, error_in, grades_of, ids_in, is_paused, job_in, label, label_last,
  matched_picture, p, pause, pictures_of, post_picture, r, refused_correction, reject, resume,
  status_of, url_of, wait_for_matching, with_key, with_team,
}

with scenarios

fn url_json(url: Str) -> Text { json.object().put("url", url).finish() }

test "a new URL takes nobody's job, and later claims give it" {
  with_team(Team { meg, ann, bo, rex, .. } => {
    id = add_picture(meg)
    expect claim_tile(ann).text_at("url") == url_of("a")
    expect correct(meg, id, url_json(url_of("b"))).text_at("url") == url_of("b")
    renewal = claim_tile(ann)
    expect renewal.int_at("tile") == 0 and renewal.text_at("url") == url_of("b")
    expect answer(ann, :tile(id, 0), [p]).status() == 204
    label_last(meg, bo, id, [])

    claimed = claim_dispute(rex)
    expect claimed.text_at("url") == url_of("b")
    _ = correct(meg, id, url_json(url_of("c")))
    expect answer(rex, job_in(claimed), [p]).status() == 204 and status_of(meg, id) == "done"
  })
}

test "a correction frees the old URL, and can't take another picture's" {
  with_team(Team { meg, .. } => {
    (a, b) = (add_picture(meg), add_picture(meg, name: "b"))
    taken = json.object().put("url", url_of("a")).put("width", 900).finish()
    expect refused_correction(meg, b, taken) == (409, "duplicate_url")
    added = meg.get("/pictures/{a}").body
    for body in [url_json(url_of("a")), `{}`] { expect correct(meg, a, body).body == added }

    _ = correct(meg, a, url_json(url_of("c")))
    expect post_picture(meg, url_of("a"), 500, 400).status() == 201
    expect error_in(post_picture(meg, url_of("c"), 500, 400)) == (409, "duplicate_url")
  })
}

test "only a manager corrects a picture, and not once it's withdrawn" {
  with_team(Team { meg, ann, rex, .. } => {
    id = add_picture(meg)
    for worker in [ann, rex] {
      expect worker.patch("/pictures/{id}", url_json(url_of("b"))).status() == 403
    }

    expect meg.delete("/pictures/{id}").status() == 204
    expect refused_correction(meg, id, url_json(url_of("b"))).0 == 404
  })
}

test "a picture whose sides are swapped back keeps its place, and gets the right tiles" {
  with_team(Team { meg, ann, .. } => {
    (a, b) = (add_picture(meg, 900, 400), add_picture(meg, name: "b"))
    now = correct(meg, a, `{"width":400,"height":900}`)
    expect now.text_at("id") == a and now.text_at("url") == url_of("a")
    expect now.int_at("tiles") == 2 and now.int_at("tiles_left") == 2
    expect ids_in(meg.get("/pictures")) == [a, b]
    for tile, region in [(0, 0, 400, 512), (0, 448, 400, 452)] {
      claimed = claim_tile(ann)
      expect claimed.text_at("picture") == a and claimed.json_at("region") == box_json(region)
      expect claimed.int_at("tile") == tile and answer(ann, :tile(a, tile), []).status() == 204
    }
  })
}

test "a correction adds or removes tiles, and outlasts a restart" {
  with_team(Team { meg, ann, bo, .. } => {
    id = add_picture(meg)
    small = correct(meg, id, `{"tile_size":256}`)
    expect ["tiles", "tiles_left", "overlap"].map(field => small.int_at(field)) == [6, 6, 64]
    crash_and_restart()
    expect meg.get("/pictures/{id}").body == small.body

    large = correct(meg, id, `{"tile_size":512}`)
    expect large.int_at("tiles") == 1 and large.int_at("tiles_left") == 1
    label(ann, id, 0, [p])
    label_last(meg, bo, id, [p])
    expect status_of(meg, id) == "done" and agreed(meg, id) == [p]
  })
}

test "a labeled picture gets a new URL along with the size that it has, and stays paused" {
  with_team(Team { meg, rex, .. } => {
    id = matched_picture(meg, [p], [])
    expect pause(meg, id).status() == 204
    body = json.object().put("url", url_of("b")).put("width", 500).put("height", 400).finish()
    now = correct(meg, id, body)
    expect now.text_at("status") == "reviewing" and now.int_at("disputes_left") == 1
    expect is_paused(meg, id) and claim_dispute(rex).status() == 204
    expect resume(meg, id).status() == 204 and claim_dispute(rex).text_at("url") == url_of("b")
  })
}

test "the corrected values are checked together" {
  with_team(Team { meg, .. } => {
    id = add_picture(meg)
    narrow = json.object().put("url", url_of("b")).put("tile_size", 100).finish()
    expect refused_correction(meg, id, narrow) == (400, "bad_overlap")
    expect refused_correction(meg, id, `{"width":100000,"height":900}`) == (400, "too_many_tiles")
    for body in [`{"width":0}`, url_json("ftp://example.com/a.jpg"), "", "[]", "null", "\{"] {
      expect refused_correction(meg, id, body).0 == 400
    }

    expect correct(meg, id, `{"tile_size":100,"overlap":50}`).int_at("tiles") == 63
  })
}

test "a correction is refused just as adding the picture would be" {
  with_team(Team { meg, .. } => {
    id = add_picture(meg)
    _ = add_picture(meg, name: "b")
    good = [("url", json.quote(url_of("c"))), ("width", "500"), ("height", "400")]
    for (field, value) in [
      ("url", json.quote(url_of("b"))),
      ("url", json.quote("https://example.com/" + "a".repeat(1_981))),
      ("url", `""`),
      ("url", "null"),
      ("width", "100001"),
      ("width", "1.5"),
      ("width", `"500"`),
      ("width", "\{}"),
      ("height", "null"),
      ("tile_size", "63"),
      ("tile_size", "127"),
      ("tile_size", "null"),
      ("overlap", "15"),
      ("overlap", "257"),
      ("overlap", "null"),
      ("is_paused", "true"),
      ("is_paused", "null"),
    ] {
      wrong = "{json.quote(field)}:{value}"
      others = good.filter(pair => pair.0 != field).map(pair => "{json.quote(pair.0)}:{pair.1}")
      added = meg.post("/pictures", "\{{others.join(",")},{wrong}}")
      expect refused_correction(meg, id, "\{{wrong}}") == error_in(added)
    }
  })
}

test "no correction moves a tile that has a report, until the report is rejected" {
  status = each("labeling", "reviewing", "done")
  with_team(Team { meg, ann, bo, cy, .. } => {
    id = add_picture(meg)
    label(ann, id, 0, [p])
    if status != "labeling" {
      label_last(meg, bo, id, if status == "done" { [p] } else { [] })
    }

    expect status_of(meg, id) == status
    swapped = json.object().put("url", url_of("b")).put("width", 400).put("height", 500).finish()
    for body in [swapped[..], `{"width":499}`, `{"height":900}`, `{"tile_size":256}`] {
      expect refused_correction(meg, id, body) == (409, "already_labeled")
    }

    // The only tile is the whole picture either way.
    expect correct(meg, id, `{"tile_size":1024,"overlap":16}`).text_at("status") == status

    if status != "labeling" { _ = reject(meg, id, "bo") }
    _ = reject(meg, id, "ann")
    expect correct(meg, id, swapped).int_at("tiles_left") == 1
    expect claim_tile(ann).status() == 204
    expect claim_tile(cy).json_at("region") == box_json((0, 0, 400, 500))
  })
}

test "a tile that stays keeps its report and its holder, and one that moves is taken back" {
  with_team(Team { meg, ann, bo, .. } => {
    id = add_picture(meg, 900, 600)
    label(ann, id, 0, [p])
    expect [bo, with_key(ann)].map(labeler => claim_tile(labeler).int_at("tile")) == [0, 1]
    expect correct(meg, id, `{"width":600,"height":900}`).int_at("tiles_left") == 4

    // Repeating the old claim doesn't get the tile back.
    expect claim_tile(with_key(ann)).json_at("region") == box_json((448, 0, 452, 512))
    expect error_in(answer(ann, :tile(id, 1), [p])) == (409, "not_held")
    expect claim_tile(ann).json_at("region") == box_json((448, 0, 152, 512))

    expect answer(bo, :tile(id, 0), [p]).status() == 204
    for labeler in [ann, bo] {
      for tile in 1..4 {
        label(labeler, id, tile, if tile == 3 { [r] } else { [] })
      }
    }

    wait_for_matching(meg, id)
    expect status_of(meg, id) == "done"
      and agreed(meg, id) == [(100, 50, 50, 50), (548, 698, 50, 50)]
  })
}

test "a picture that loses its last unfinished tile is matched, and then gets no more" {
  with_team(Team { meg, ann, bo, .. } => {
    id = add_picture(meg, 900, 400)
    for labeler in [ann, bo] { label(labeler, id, 0, [p]) }
    expect claim_tile(ann).int_at("tile") == 1
    expect meg.patch("/pictures/{id}", `{"width":512}`).text_at("status") == "matching"
    expect error_in(answer(ann, :tile(id, 1), [])) == (409, "not_held")
    wait_for_matching(meg, id)
    expect status_of(meg, id) == "done" and agreed(meg, id) == [p]
    expect refused_correction(meg, id, `{"width":900}`) == (409, "already_labeled")
  })
}

test "whatever fails, a correction and a report at once save one of them whole, or neither" {
  set_time_limit(5m)
  with_team(["ann"], Team { meg, ann, .. } => {
    id = add_picture(meg)
    expect claim_tile(ann).status() == 200
    body = json.object().put("url", url_of("b")).put("tile_size", 256).finish()
    replies = simulate(() => tasks.map_index(2, at => {
      if at == 0 { meg.patch("/pictures/{id}", body) } else { answer(ann, :tile(id, 0), [p]) }
    }))

    now = meg.get("/pictures/{id}")
    is_corrected = now.text_at("url") == url_of("b")
    expect ["tile_size", "tiles_left"].map(field => now.int_at(field))
      == if is_corrected { [256, 6] } else { [512, 1] }

    is_reported = not ids_in(pictures_of(meg, "ann")).is_empty()
    expect not (is_corrected and is_reported)
    if replies[0].end is :status(200) or replies[1].end is :status(409) { expect is_corrected }
    if replies[1].end is :status(204) or replies[0].end is :status(409) { expect is_reported }
    expect post_picture(meg, url_of("a"), 500, 400).status() == if is_corrected { 201 } else { 409 }
  })
}

test "a picture is matched once, even if it's corrected as its last report comes" {
  set_time_limit(5m)
  with_team(["ann", "bo"], Team { meg, ann, bo, .. } => {
    id = add_picture(meg)
    label(ann, id, 0, [p])
    expect claim_tile(bo).status() == 200
    simulate(only: [], () => {
      statuses = tasks.map_index(2, at => {
        if at == 0 { return [answer(bo, :tile(id, 0), [p]).status()] }
        [600, 700].map(size => meg.patch("/pictures/{id}", "\{\"tile_size\":{size}}").status())
      })

      expect statuses == [[204], [200, 200]]
      wait_for_matching(meg, id)
    })

    expect agreed(meg, id) == [p] and grades_of(meg, "ann") == "1 good"
  })
}

test "of two corrections and a new picture that want one URL at once, one gets it" {
  with_team([], Team { meg, .. } => {
    ids = [add_picture(meg), add_picture(meg, name: "b")]
    replies = simulate(only: [], () => tasks.map_index(3, at => {
      if at < 2 {
        meg.patch("/pictures/{ids[at]}", url_json(url_of("c")))
      } else {
        post_picture(meg, url_of("c"), 1, 1)
      }
    }))

    expect replies.count(reply => reply.contains("duplicate_url")) == 2
    expect meg.get("/pictures").body.count(url_of("c")) == 1
  })
}

test "two corrections at once both count, unless they don't go together" {
  overlap = each(32, 65)
  with_team([], Team { meg, .. } => {
    id = add_picture(meg)
    bodies = [`{"tile_size":128}`, json.object().put("overlap", overlap).finish()]
    statuses = simulate(only: [], () => {
      tasks.map_index(2, at => meg.patch("/pictures/{id}", bodies[at]).status())
    })

    expect statuses.sorted() == [200, if overlap == 65 { 400 } else { 200 }]
    now = meg.get("/pictures/{id}")
    expect now.int_at("tile_size") == if statuses[0] == 200 { 128 } else { 512 }
    expect now.int_at("overlap") == if statuses[1] == 200 { overlap } else { 64 }
    expect now.int_at("tiles_left") == now.int_at("tiles")
  })
}
