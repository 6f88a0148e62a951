// Adding, listing and withdrawing pictures.
import tasks
import server/scenarios { anonymous }
import ./steps {
  Team, add_picture, agreed, answer, claim_tile, crash_and_restart, error_in, ids_in, label,
  matched_picture, pictures_of, post_picture, url_of, wait_for_matching, with_team,
}

with scenarios

test "a picture is added once, and outlasts a crash" {
  with_team(Team { meg, .. } => {
    expect post_picture(meg, url_of("a"), 900, 500).status() == 201

    crash_and_restart()
    expect error_in(post_picture(meg, url_of("a"), 900, 500)) == (409, "duplicate_url")
  })
}

test "a picture needs a manager, a web address and a size" {
  with_team(Team { meg, .. } => {
    expect post_picture(anonymous(), url_of("a"), 900, 500).status() == 401
    for url in ["", "a.jpg", "javascript:alert(1)", "file:///a.jpg", "https:///a.jpg"] {
      expect post_picture(meg, url, 900, 500).status() == 400
    }

    expect post_picture(meg, url_of("a"), 0, 500).status() == 400
    expect post_picture(meg, url_of("a"), 900, 100_001).status() == 400
  })
}

test "a picture is cut into tiles, unless there would be too many" {
  with_team(Team { meg, .. } => {
    id = add_picture(meg, 961, 500)
    expect meg.get("/pictures/{id}").int_at("tiles") == 3
    expect meg.get("/pictures").text_at("items.0.id") == id
    expect meg.get("/pictures/none").status() == 404

    expect post_picture(meg, url_of("b"), 7_232, 7_232).int_at("tiles") == 256
    expect error_in(post_picture(meg, url_of("c"), 7_233, 7_232)) == (400, "too_many_tiles")
    wide = `{"url":"https://example.com/d.jpg","width":900,"height":500,"overlap":257}`
    expect error_in(meg.post("/pictures", wide)) == (400, "bad_overlap")
    expect meg.post("/pictures", wide.replace("257", "256")).status() == 201
  })
}

test "a labeler's pictures are listed once each, oldest first, and a page at a time" {
  with_team(Team { meg, ann, bo, cy, di, .. } => {
    team = [ann, bo, cy, di]
    ids = List.filled_by(5, at => add_picture(meg, 900, 400 + at, "{at}"))
    for at, id in ids {
      for labeler in [team[0], team[1 + at % 2]] {
        for tile in 0..2 { label(labeler, id, tile, []) }
      }

      wait_for_matching(meg, id)
    }

    expect pictures_of(meg, "ann").body == meg.get("/pictures").body
    expect ids_in(pictures_of(meg, "bo")) == [ids[0], ids[2], ids[4]]
    expect pictures_of(meg, "di").body == `{"items":[],"next":null}`

    first = pictures_of(meg, "cy", "?limit=1")
    last = pictures_of(meg, "cy", "?limit=1&from={first.text_at("next")}")
    expect ids_in(first) == [ids[1]] and ids_in(last) == [ids[3]] and last.json_at("next") == "null"
    expect pictures_of(meg, "cy", "?limit=0").status() == 400
    expect pictures_of(meg, "meg").status() == 404
    expect meg.get("/workers/nobody/pictures").status() == 404
  })
}

test "a picture can be withdrawn until its last tile is labeled" {
  with_team(Team { meg, ann, bo, .. } => {
    done = matched_picture(meg, [], [], "done")
    expect error_in(meg.delete("/pictures/{done}")) == (409, "already_labeled")

    id = add_picture(meg, 900, 500)
    label(ann, id, 0, [(10, 10, 40, 40)])
    expect claim_tile(bo).status() == 200
    expect meg.delete("/pictures/{id}").status() == 204
    expect answer(bo, :tile(id, 0), []).status() == 404 and claim_tile(bo).status() == 204
    expect meg.delete("/pictures/{id}").status() == 404

    label(ann, add_picture(meg, 900, 500), 0, [])
  })
}

test "a last report and a withdrawal at once leave the picture whole, or gone" {
  with_team(["ann", "bo"], Team { meg, ann, bo, .. } => {
    id = add_picture(meg, 400, 300)
    boxes = [(10, 10, 40, 40)]
    label(ann, id, 0, boxes)
    expect claim_tile(bo).status() == 200

    report_at = each(0, 1)
    statuses = simulate(only: [], () => tasks.map_index(2, at => {
      if at == report_at {
        answer(bo, :tile(id, 0), boxes).status()
      } else {
        meg.delete("/pictures/{id}").status()
      }
    }))

    if statuses[report_at] == 204 {
      expect statuses.sorted() == [204, 409]
      wait_for_matching(meg, id)
      expect agreed(meg, id) == [(10, 10, 40, 40)]
    } else {
      expect statuses.sorted() == [204, 404] and meg.get("/pictures/{id}").status() == 404
    }
  })
}
