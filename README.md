# Boxes Around the Apples

An HTTP service for outlining every apple in photographs that are hosted elsewhere. Each picture is cut into overlapping tiles, and two different labelers draw boxes in each tile. The service pairs their boxes, joins those that a tile's edge cut, and makes a small job for a reviewer out of each spot that they disagree about. The team gets the agreed boxes, and each labeler's typical mistakes.

## Running it

    stet build
    MANAGER_NAME=meg MANAGER_PASSWORD='a long password' tmp/main

That adds the first manager, listens on 127.0.0.1:8080 (`HOST`, `PORT`), and keeps its data in data/ (`DATA`). In another shell, this takes a picture of one tile from start to finish:

```sh
call() { curl -s "127.0.0.1:8080$3" -X "$2" -H "Authorization: Bearer $1" ${4:+--json "$4"}; }
field() { grep -o "\"$1\":\"[^\"]*" | head -1 | cut -d'"' -f4; }
login() { curl -s 127.0.0.1:8080/login --json '{"name":"'$1'","password":"a long password"}' | field token; }
hire() { call $meg POST /workers '{"name":"'$1'","password":"a long password","role":"'$2'"}' | field id; }

meg=$(login meg)
ann_id=$(hire ann labeler); bo_id=$(hire bo labeler); rex_id=$(hire rex reviewer)
ann=$(login ann); bo=$(login bo); rex=$(login rex)
id=$(call $meg POST /pictures '{"url":"https://example.com/row-1.jpg","width":500,"height":400}' | field id)

# Ann sees two apples where Bo sees one.
two='{"boxes":[{"x":100,"y":50,"width":50,"height":50},{"x":150,"y":50,"width":50,"height":50}]}'
call $ann POST /tiles/claim
call $ann POST /pictures/$id/tiles/0/report "$two"
call $bo POST /tiles/claim
call $bo POST /pictures/$id/tiles/0/report '{"boxes":[{"x":100,"y":50,"width":100,"height":50}]}'

sleep 1  # The picture is matched in the background.
call $rex POST /disputes/claim
call $rex POST /pictures/$id/disputes/0/verdict "$two"

call $meg GET /pictures/$id/boxes
call $meg GET /workers/$bo_id/mistakes
```

## Routes
A box is `{x, y, width, height}` in whole pixels. **A report's boxes are measured from the corner of its tile's `region`, and every other box from the picture's corner.** A list takes `limit`, and `from` for the `next` of the page before. A write may have an `idempotency-key` header, which makes it safe to retry. An error is `{error, message}`.

| Who | Route | What it does |
|-|-|-|
| Anyone | `POST /login`, `GET /healthz` | `{name, password}` gets a bearer `token`, which `POST /logout` ends |
| Labeler | `POST /tiles/claim` | Gets `{picture, tile, url, region, held_until}`, or 204 if there's no work. `DELETE` gives it back |
| | `POST /pictures/:id/tiles/:tile/report` | `{boxes}`, up to 200: each apple in the region, or as much of it as shows |
| Reviewer or manager | `POST /disputes/claim` | Gets `{picture, dispute, url, region, reason, drawings, agreed_nearby, disputed_nearby, held_until}`, or 204. The nearby boxes belong to other spots, and aren't to be drawn. `DELETE` gives it back |
| | `POST /pictures/:id/disputes/:dispute/verdict` | `{boxes}`, up to 1,000: the apples that are really there, which may be none |
| Manager | `POST /pictures` | `{url, width, height}`, and optionally `tile_size` (512) and `overlap` (64), for up to 256 tiles |
| | `GET /pictures`, `GET /pictures/:id` | Progress. `status` goes through `labeling`, `matching`, `reviewing` and `done` |
| | `GET /pictures/:id/boxes` | The `apples` so far, each with its `box`, the drawn boxes that `support` it, and its `reviewer` if it had one |
| | `DELETE /pictures/:id` | Withdraws a picture that's still being labeled, with its reports |
| | `GET /workers/:id/mistakes` | A labeler's `tiles`, `good_boxes` and `mistakes`, with the commonest first |
| | `POST /workers`, `GET /workers` | `{name, password, role}`, where the role is `labeler`, `reviewer` or `manager` |
| | `POST /workers/:id/disable`, `POST /workers/:id/enable`, `PUT /workers/:id/password` | Shuts a labeler or a reviewer out, lets them back, or sets their `{password}` |

A dispute's `reason` is `count` (two apples against one), `missed` (someone drew nothing there), `outline` (the boxes differ too much) or `cut_off` (the apple runs off a tile, and the rest of it isn't agreed). A mistake is `missed`, `extra`, `merged`, `split`, `too_large`, `too_small` or `misplaced`. NOTES.md has the exact rules.

## How sure it is
**Proved, for every input:**
- Each agreed box has a reviewer, or is supported by boxes from two different labelers.
- Matching puts each drawn box in exactly one spot, and within a spot no box supports two apples.
- Matching is given exactly the same input whichever of a tile's labelers reported first, and it depends on nothing else.
- A box that's inside its tile converts to exactly the same pixels of the picture, and any other is refused. Every pixel is in some tile.
- A spot is never agreed without a reviewer if one labeler drew two of its boxes in the same tile.
- A job never has more workers than it needs, or is done twice by one of them, and nobody's claim takes another's place before its time is up.

**Checked at every change to the data:** a report comes from the labeler who holds the tile, and is never edited. A picture is matched once, after all its tiles. A spot changes only once, when the reviewer who holds it settles it.

**Only tested:**
- That the right boxes are grouped, joined and agreed. On made-up orchards with shaky labelers, over 99% of the apples are agreed within 2 pixels, none wrongly, and the rest go to a reviewer.
- That the labelers' names and the order of their boxes make no difference to what's agreed.
- That the routes pass the right data to and from the proved code, how mistakes are graded, and what each role may call.
- That accepted work survives crashes and disk faults, and counts once.
- The largest pictures, of 102,400 boxes, which test/largest.stet takes through the built server.
