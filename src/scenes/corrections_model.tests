// Random corrections, claims and reports are compared with a plain model. It has to stay apart from
// the real code, or one slip would change both.
import json
import random
import server/scenarios { TestClient }
import ./steps {
  Drawn, Team, answer, box_json, boxes_json, claim_dispute, claim_tile, cuts, error_in, job_in,
  refused_correction, status_of, tiles_left, wait_for_matching, with_team,
}

with scenarios

// The rules for correcting a size, as plain lists. A tile is its number and its region.
data Sheet {
  id: Text,
  values: Map<Text, Int>,
  holds: List<((Int, Drawn), Int)> = [],  // each tile and labeler
  reports: List<((Int, Drawn), Int)> = [],
}

fn tiles_for(values: Map<Text, Int>) -> List<(Int, Drawn)> {
  (tile_size, overlap) = (values["tile_size"], values["overlap"])
  var tiles = List<(Int, Drawn)>()
  for (y, height) in cuts(values["height"], tile_size, overlap) {
    for (x, width) in cuts(values["width"], tile_size, overlap) {
      tiles.push((tiles.size, (x, y, width, height)))
    }
  }

  tiles
}

fn Sheet.tiles_left(self) -> Int {
  tiles_for(@values).count(tile => @reports.count(report => report.0 == tile) < 2)
}

fn Sheet.correct(edit self, manager: TestClient, field: Text, value: Int) {
  var values = copy @values
  values[field] = value
  body = json.object().put(field, value).finish()
  if 2 * values["overlap"] > values["tile_size"] {
    expect refused_correction(manager, @id, body) == (400, "bad_overlap")
    return
  }

  tiles = tiles_for(values)
  loses_work = @reports.any(report => not tiles.has(report.0))
  if loses_work or (@tiles_left() == 0 and tiles != tiles_for(@values)) {
    expect refused_correction(manager, @id, body) == (409, "already_labeled")
    return
  }

  reply = manager.patch("/pictures/{@id}", body)
  @values = values
  @holds.retain(hold => tiles.has(hold.0))
  expect reply.int_at("tiles") == tiles.size and reply.int_at("tiles_left") == @tiles_left()
  for name, wanted in @values { expect reply.int_at(name) == wanted }
}

fn Sheet.claim(edit self, labeler: TestClient, who: Int) -> (Int, Drawn)? {
  held = @holds.filter(hold => hold.1 == who).map(hold => hold.0)
  free = tiles_for(@values).filter(tile => {
    not @reports.has((tile, who)) and (@reports + @holds).count(entry => entry.0 == tile) < 2
  })

  choices = if held.is_empty() { free } else { held }
  claimed = claim_tile(labeler)
  expect claimed.status() == if choices.is_empty() { 204 } else { 200 }
  if choices.is_empty() { return none }
  tile =
    choices.first_where(choice => choice.0 == claimed.int_at("tile")) else panic("it's not theirs")
  expect claimed.json_at("region") == box_json(tile.1)
  @holds.push_unique((tile, who))
  tile
}

// A pixel that nobody else marks, so each report makes one dispute.
fn pixel_of(who: Int, x: Int = 0, y: Int = 0) -> Drawn { (x + 5 + 2 * who, y + 5, 1, 1) }

// Those tools may renew a claim while their labeler draws. The other has to go by its latest.
fn names_region(who: Int) -> Bool { who < 2 }

fn Sheet.report(edit self, labeler: TestClient, who: Int, tile: (Int, Drawn)) {
  region: Text? = if names_region(who) { box_json(tile.1) } else { none }
  reply = answer(labeler, :tile(@id, tile.0), [pixel_of(who)], region)
  if @holds.find((tile, who)) is some(at) {
    expect reply.status() == 204
    @reports.push(@holds.remove(at))
  } else if @holds.any(((held, holder)) => held.0 == tile.0 and holder == who) {
    expect error_in(reply) == (409, "wrong_region")
  } else {
    expect error_in(reply) == (409, "not_held")
  }
}

test "whatever is corrected, each box ends up just where its labeler was sent to draw it" {
  set_time_limit(5m)
  seed = each(0..30)
  with_team(Team { meg, ann, bo, cy, rex, .. } => {
    choices: List<(Text, List<Int>)> = [
      ("width", [64, 100, 112, 160]),
      ("height", [64, 100, 112]),
      ("tile_size", [64, 112, 200]),
      ("overlap", [16, 32, 40]),
    ]

    body = `{"url":"https://example.com/a.jpg","width":112,"height":64,"tile_size":64,"overlap":16}`
    var sheet = Sheet {
      id: meg.post("/pictures", body).text_at("id"),
      values: Map.of_pairs([("width", 112), ("height", 64), ("tile_size", 64), ("overlap", 16)]),
    }

    labelers = [ann, bo, cy]
    var rng = random.new(u64(seed)), last = Map<Int, (Int, Drawn)>()
    for _ in 0..80 {
      who = rng.below(3)
      match rng.below(4) {
        0 => if sheet.claim(labelers[who], who) is some(tile) { last[who] = tile }
        1 => if last.get(who) is some(tile) {
          if names_region(who) and rng.chance(0.5) { _ = sheet.claim(labelers[who], who) }
          sheet.report(labelers[who], who, tile)
        }
        else => {
          (field, values) = choices[rng.below(4)]
          sheet.correct(meg, field, values[rng.below(values.size)])
        }
      }

      wait_for_matching(meg, sheet.id)
    }

    for who, labeler in labelers {
      while sheet.claim(labeler, who) is some(tile) { sheet.report(labeler, who, tile) }
    }

    wait_for_matching(meg, sheet.id)
    var shown = List<(Text, Text)>()
    while status_of(meg, sheet.id) != "done" {
      claimed = claim_dispute(rex)
      shown.push((claimed.json_at("drawings.0.tile"), claimed.json_at("drawings.0.boxes")))
      expect answer(rex, job_in(claimed), []).status() == 204
    }

    drawn = sheet.reports.map((((_, region), who)) => {
      (box_json(region), boxes_json([pixel_of(who, region.0, region.1)]))
    })

    expect sheet.tiles_left() == 0 and shown.sorted() == drawn.sorted()
  })
}
