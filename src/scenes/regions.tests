// Boxes land on the pixels that they were drawn on, and an answer can name the region that it's
// for.
import json
import random
import server/scenarios
import ./steps {
  Team, add_picture, agreed, answer, box_json, boxes_json, claim_dispute, claim_tile, correct, cuts,
  disputes_left, error_in, job_in, label, label_last, matched_picture, p, q, reject, tally_of,
  url_of, wait_for_matching, with_team,
}

with scenarios

test "a box in a lower row is saved where its labelers were sent" {
  with_team(Team { meg, ann, bo, .. } => {
    id = add_picture(meg, 900, 900)
    regions = [(0, 0, 512, 512), (448, 0, 452, 512), (0, 448, 512, 452), (448, 448, 452, 452)]
    for labeler in [ann, bo] {
      for tile, region in regions {
        expect claim_tile(labeler).json_at("region") == box_json(region)
        label(labeler, id, tile, if tile == 3 { [(100, 120, 30, 40)] } else { [] })
      }
    }

    wait_for_matching(meg, id)
    expect agreed(meg, id) == [(548, 568, 30, 40)]
  })
}

test "in any grid, labelers and reviewers are sent to the pixels where the boxes are saved" {
  seed = each(0..30)
  with_team(Team { meg, ann, bo, .. } => {
    var rng = random.new(u64(seed))
    tile_size = 64 + rng.below(500)
    overlap = 16 + rng.below(tile_size / 2 - 15)
    (width, height) = (1 + rng.below(3 * tile_size), 1 + rng.below(3 * tile_size))
    regions = cuts(height, tile_size, overlap).flat_map(((y, h)) => {
      cuts(width, tile_size, overlap).map(((x, w)) => (x, y, w, h))
    })

    new = json.object().put("url", url_of("a")).put("tile_size", tile_size)
    body = new.put("overlap", overlap).put("width", width).put("height", height).finish()
    id = meg.post("/pictures", body).text_at("id")

    // Ann alone marks one pixel of one tile.
    marked = rng.below(regions.size)
    (x, y) = (rng.below(regions[marked].2), rng.below(regions[marked].3))
    for tile, region in regions {
      for labeler in [ann, bo] {
        expect claim_tile(labeler).json_at("region") == box_json(region)
      }

      label(ann, id, tile, if tile == marked { [(x, y, 1, 1)] } else { [] })
      label(bo, id, tile, [])
    }

    wait_for_matching(meg, id)
    claimed = claim_dispute(meg)
    (left, top) = (regions[marked].0 + x, regions[marked].1 + y)
    expect claimed.json_at("drawings.0.tile") == box_json(regions[marked])
    expect claimed.json_at("drawings.0.boxes") == boxes_json([(left, top, 1, 1)])
    (from_x, from_y) = (max(left - 32, 0), max(top - 32, 0))
    expect claimed.json_at("region")
      == box_json((from_x, from_y, min(left + 33, width) - from_x, min(top + 33, height) - from_y))
  })
}

test "a report for a tile's old region is refused, even once its claim is renewed" {
  with_team(Team { meg, ann, bo, .. } => {
    id = add_picture(meg, 900, 400)
    for labeler in [ann, bo] { label(labeler, id, 0, []) }
    first = claim_tile(ann)
    expect first.json_at("region") == box_json((448, 0, 452, 400))
    _ = correct(meg, id, `{"overlap":100}`)
    expect error_in(answer(ann, job_in(first), [p], first.json_at("region"))) == (409, "not_held")

    second = claim_tile(ann)
    expect second.int_at("tile") == 1 and second.json_at("region") == box_json((412, 0, 488, 400))
    expect error_in(answer(ann, job_in(first), [p], first.json_at("region")))
      == (409, "wrong_region")
    expect answer(ann, job_in(second), [(136, 50, 50, 50)], second.json_at("region")).status()
      == 204
    label(bo, id, 1, [(136, 50, 50, 50)])
    wait_for_matching(meg, id)
    expect agreed(meg, id) == [(548, 50, 50, 50)]
  })
}

test "a verdict for a dispute from before a rejection doesn't settle the new one of that number" {
  with_team(Team { meg, cy, rex, .. } => {
    id = matched_picture(meg, [], [p])
    first = claim_dispute(rex)
    expect job_in(first) == :dispute(id, 0)
      and first.json_at("region") == box_json((68, 18, 114, 114))
    _ = reject(meg, id, "bo")
    label_last(meg, cy, id, [q])

    second = claim_dispute(rex)
    expect job_in(second) == :dispute(id, 0)
      and second.json_at("region") == box_json((268, 18, 114, 114))
    expect error_in(answer(rex, job_in(first), [], first.json_at("region")))
      == (409, "wrong_region")
    expect error_in(answer(rex, job_in(first), [p], first.json_at("region")))
      == (409, "wrong_region")
    expect disputes_left(meg, id) == 1
    expect answer(rex, job_in(second), [q], second.json_at("region")).status() == 204
      and agreed(meg, id) == [q]
  })
}

test "a region is checked after the hold and before the boxes, and has to be just the job's" {
  is_verdict = each(false, true)
  with_team(Team { meg, ann, bo, cy, rex, .. } => {
    id = add_picture(meg)
    label(ann, id, 0, [p])
    if is_verdict { label_last(meg, bo, id, []) }
    (worker, stranger) = if is_verdict { (rex, meg) } else { (bo, cy) }
    claimed = if is_verdict { claim_dispute(worker) } else { claim_tile(worker) }
    (x, y, w, h) = if is_verdict { (68, 18, 114, 114) } else { (0, 0, 500, 400) }
    outside = (490, 0, 20, 20)
    for other in [(x + 1, y, w, h), (x, y + 1, w, h), (x, y, w - 1, h), (x, y, w, h + 1)] {
      expect error_in(answer(stranger, job_in(claimed), [p], box_json(other))) == (409, "not_held")
      for boxes in [[p], [outside]] {
        expect error_in(answer(worker, job_in(claimed), boxes, box_json(other)))
          == (409, "wrong_region")
      }
    }

    for bad in ["null", "1", `""`, "[]", `{}`, `{"x":0,"y":0,"width":5}`] {
      expect answer(worker, job_in(claimed), [p], bad).status() == 400
    }

    for bad in [(-1, y, w, h), (x, y, 0, h), (x, y, w, Int.max_value())] {
      expect answer(worker, job_in(claimed), [p], box_json(bad)).status() == 400
    }

    expect error_in(answer(worker, job_in(claimed), [outside], claimed.json_at("region")))
      == (400, if is_verdict { "outside_picture" } else { "outside_tile" })

    // None of those saved anything, or took the job away.
    expect answer(worker, job_in(claimed), [p], claimed.json_at("region")).status() == 204
    wait_for_matching(meg, id)
    expect agreed(meg, id) == [p] and tally_of(meg, "bo").int_at("tiles") == 1
  })
}
