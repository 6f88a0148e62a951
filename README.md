# Boxes Around the Apples

This is an HTTP service for a team that needs every apple outlined in photographs, which it hosts elsewhere. Each picture is cut into overlapping tiles, and two different labelers draw boxes in each tile. The service gathers the boxes that are about one apple into a *spot*, and asks a reviewer about each spot on which the labelers disagree. The team gets the agreed boxes, and each labeler's typical mistakes.

NOTES.md has the exact rules, and AGENTS.md says where things are in the code.

## Running it

    stet build
    MANAGER_NAME=meg MANAGER_PASSWORD='a long password' tmp/main

That adds the first manager, listens on 127.0.0.1:8080 (`HOST`, `PORT`), and keeps its data in data/ (`DATA`). In another shell, this takes a picture of one tile from start to finish:

```sh
call() { curl -s "127.0.0.1:8080$3" -X "$2" -H "Authorization: Bearer $1" ${4:+--json "$4"}; }
field() { grep -o "\"$1\":\"[^\"]*" | head -1 | cut -d'"' -f4; }
login() { curl -s 127.0.0.1:8080/login --json '{"name":"'$1'","password":"a long password"}' | field token; }
region() { grep -o '"region":{[^}]*}'; }
hire() { call $meg POST /workers '{"name":"'$1'","password":"a long password","role":"'$2'"}' | field id; }

meg=$(login meg)
ann_id=$(hire ann labeler); bo_id=$(hire bo labeler); rex_id=$(hire rex reviewer)
ann=$(login ann); bo=$(login bo); rex=$(login rex)
id=$(call $meg POST /pictures '{"url":"https://example.com/row-1.jpg","width":500,"height":400}' | field id)

# Ann sees two apples where Bo sees one.
two='"boxes":[{"x":100,"y":50,"width":50,"height":50},{"x":150,"y":50,"width":50,"height":50}]'
one='"boxes":[{"x":100,"y":50,"width":100,"height":50}]'
claimed=$(call $ann POST /tiles/claim | region)
call $ann POST /pictures/$id/tiles/0/report "{$claimed,$two}"
claimed=$(call $bo POST /tiles/claim | region)
call $bo POST /pictures/$id/tiles/0/report "{$claimed,$one}"

sleep 1  # The picture is matched in the background.
claimed=$(call $rex POST /disputes/claim | region)
call $rex POST /pictures/$id/disputes/0/verdict "{$claimed,$two}"

call $meg GET /pictures/$id/boxes
call $meg GET /workers/$bo_id/mistakes
```

It prints the two apples that Rex confirmed, and then Bo's one `merged` mistake.

## Routes
A box is `{x, y, width, height}` in whole pixels. **A report's boxes are measured from the corner of its tile's `region`, and every other box from the picture's corner.** A list takes `limit`, and `from` for the `next` of the page before. An error is `{error, message}`.

| Who | Route | What it does |
|-|-|-|
| Anyone | `POST /login`, `GET /healthz` | `{name, password}` gets a bearer `token`, which `POST /logout` ends |
| Any worker | `PUT /password` | `{old_password, password}` changes their own, ends all their tokens, and gets a new `token` |
| Labeler | `POST /tiles/claim` | Gets `{picture, tile, url, region, held_until}`, or 204 if there's no work. `DELETE` gives it back |
| | `POST /pictures/:id/tiles/:tile/report` | `{region, boxes}`, up to 200: each apple in the region, or as much of it as shows |
| Reviewer or manager | `POST /disputes/claim` | Gets `{picture, dispute, url, region, reason, drawings, agreed_nearby, disputed_nearby, held_until}`, or 204. The nearby boxes aren't to be drawn. `DELETE` gives it back |
| | `POST /pictures/:id/disputes/:dispute/verdict` | `{region, boxes}`, up to 1,000: the apples that are really there, which may be none |
| Manager | `POST /pictures` | `{url, width, height}`, and optionally `tile_size` (512) and `overlap` (64), for up to 256 tiles |
| | `GET /pictures`, `GET /pictures/:id` | Shows progress. `status` goes through `labeling`, `matching`, `reviewing` and `done` |
| | `GET /pictures/:id/boxes` | Gets the `apples` so far, each with its `box`, the drawn boxes that `support` it, and any `reviewer` |
| | `PATCH /pictures/:id` | Corrects any of the values that it was added with, unless that would throw a report away |
| | `DELETE /pictures/:id` | Withdraws a picture that's still being labeled, with its reports |
| | `POST /pictures/:id/pause`, `POST /pictures/:id/resume` | Stops handing out its jobs, or starts again. `is_paused` says which |
| | `POST /pictures/:id/reject` | `{labeler}`, a worker's id: rejects their reports in it for good, so that others redo those tiles |
| | `GET /workers/:id/mistakes` | Gets a labeler's `tiles`, `rejected_tiles`, `good_boxes` and `mistakes`, with the commonest first |
| | `GET /workers/:id/pictures` | Lists the pictures in which a labeler has a report that isn't rejected |
| | `POST /workers`, `GET /workers` | `{name, password, role}`, where the role is `labeler`, `reviewer` or `manager` |
| | `POST /workers/:id/disable`, `POST /workers/:id/enable` | Shuts anyone else out, even another manager, or lets them back |
| | `PUT /workers/:id/password` | Sets a labeler's or a reviewer's `{password}`, and ends their tokens |

A dispute's `reason` is `count` (two apples against one), `missed` (someone drew nothing there), `outline` (the boxes differ too much) or `cut_off` (the rest of the apple, in the next tile, isn't agreed). A mistake is `missed`, `extra`, `merged`, `split`, `too_large`, `too_small` or `misplaced`.

**A tool should send each answer with the `region` of the claim that it was drawn for.** A correction or a rejection can give a job's number to other pixels, and an answer for the old region then gets 409 `wrong_region`. An answer without one is taken to be for the job that's held now, so it can land in the wrong place. Any write is safe to retry with an `idempotency-key` header.

## Limits
- No verdict can rightly settle a dispute of over 1,000 apples. Pause the picture, or reject the labeler.
- Labelers can agree two boxes so close that a reviewer is refused them.
- A box under a tenth of another doesn't join it. So a box around more than ten apples may not be graded `merged`, and one can be agreed a little wide.
- Two verdicts at once, each drawing the other's apple, can give an `extra` that neither order gives.
- A mistyped smaller size can finish a picture, and then only rejecting undoes it.
- A second rejected labeler loses that picture's grades, unless it was matched again in between.
- After a rejection, a reviewer is asked again beside an apple that's gone, but only a verdict's apple can be gone. If the labelers had agreed it, an empty verdict on another's piece of it still stands.
- Verdicts from before rejecting was added didn't save their grades. A rejection works those out again, and can be off if neighboring disputes were settled out of order. A build from that time can't open today's data.
- Other writes wait while a rejection is saved, which takes about 1.5 s for the largest picture.
- A repeated claim gets 409 `already_done` if its reply was over 1 MiB (some 20,000 boxes), or over 2,000 bytes on a server that's short of memory or disk. Claim again with a new key.

### When a wrong box can be agreed
These are the other cases that reviews and searches of millions of made-up apples have found, and there may be more. The first four need no slip by a labeler.
- The overlap is under a tenth of an apple's width, so two apples that hide each other at a tile's edge are agreed as one, and their slices as another. The default of 64 suits apples of up to 640 pixels.
- Two apples cross an overlap, and others hide most of their slices. That can do the same if a slice is under a tenth as long as its apple, or the apple's box in the other tile is at most twice as wide as the overlap.
- Crowded apples end in the same part of an overlap, or at a corner of four tiles, and one is stretched over another's thin slice.
- An apple is hidden across the overlap and shows on both sides, so it's agreed as two.
- All four labelers stop 4 pixels or more short of the edge, so one wide apple is agreed as two.
- One labeler draws up to the edge, the other stops 8 pixels or more short, and nobody draws the rest, so part of the apple is agreed as all of it.
- Two apples cross an overlap, and all four labelers leave out the far one's slice, so they're agreed as one.
- Both labelers of a tile make the same mistake, such as drawing an apple twice. One loose box that's still alike to the other's also moves the agreed box halfway to it.

## What is proved
These hold for every input. The numbers are those of the rules in NOTES.md.
- Every listed apple has a reviewer, or saved boxes from two different labelers, and no box supports two apples. The list has just the settled spots' apples. In a matched picture, each saved box is in exactly one spot (1, 2).
- Two reports are saved alike in either order, and matching always finds the same spots in the same reports (3).
- A report of up to 200 boxes is accepted just if its labeler holds the tile, it names no other region, and its boxes are inside it. They're saved on exactly the same pixels of the picture, and every pixel is in a tile. A verdict that names a region is saved only if its dispute has that region (4, 5).
- A spot in which one report has two boxes is never agreed without a reviewer. The reviewers' queue has just the disputed spots, and a picture that's `done` has two reports of each tile and no open dispute (6).
- What a labeler is told on claiming, giving back or reporting a tile doesn't depend on anyone's saved boxes, though how long the reply takes may (7).
- Nobody does a job twice, and a claim takes another's place only once their hold has run out (8).
- A report is never edited, and no correction moves its tile. It's removed only if its labeler is rejected in that picture, or the unfinished picture is withdrawn (9).
- Once its caller is known and its JSON is read, only the store's write, which knows a repeat, can refuse an answer (10).
- Nobody holds a job of a paused picture, or is newly given one (11).
- A labeler who is rejected in a picture has no report in it, has no box in its spots, and holds none of its tiles. No earlier verdict settles a spot in which a drawn box overlaps a gone apple (12, 13).
- Every picture has at most 256 tiles, and a URL of up to 2,000 bytes that passed the check for a web address (14).

The proofs are of the functions that the routes call. They leave out signing in, JSON, whether a route passes the right values on, calls that panic, and the store itself, with its repeats of a key. Most of them assume that the saved data meets src/validity.stet. A new server does, and every change is proved to keep it so, but nothing checks data that an earlier version saved.

The rules in src/rules.stet are also checked at every change, which saves nothing if it breaks one. They say which role may change what, that a spot is settled once by the reviewer who holds it, and that a manager is still enabled after their own change (16). An index keeps URLs unique.

## What is only tested
- Which boxes count as alike, which spots they make, which of those are disputed, and where an agreed box lies are compared with a plain model on 6,000 small pictures. In made-up orchards with shaky labelers, over 99% of the apples are agreed within 2 pixels, none wrongly, and the rest go to a reviewer.
- Which job a worker gets, and the rest of what pauses, rejections and corrections do, are compared with plain models in random runs of the server (15).
- Examples and random cases cover what a reviewer is shown, which verdicts are refused, which stand after a rejection, and how mistakes are graded and taken back.
- Simulated crashes, disk faults and races show that a labeled picture gets matched, and that accepted work survives and counts once (10).
- Accounts, passwords and what each role may call are tested through the routes.
- test/largest.stet takes the largest pictures, of 102,400 boxes, through the built server.

`stet prove --thorough` checks the proofs, and `stet test --thorough --scripts` runs the tests.

## If the only manager is lost or can't be trusted
1. Stop the server, and start it on the same data with a `MANAGER_NAME` that no account has, and a new `MANAGER_PASSWORD`. That adds a manager. A name that's taken adds nobody, and doesn't reset a password or enable anyone. Leave `HOST` unset and use a `PORT` that no proxy passes on, so that the old manager can't disable the new one first.
2. Log in as the new manager, find the old one in `GET /workers`, and `POST /workers/:id/disable` them. That ends their tokens too.
3. If they can't be trusted, disable any account that you don't know, and set new passwords for the labelers and reviewers, since a manager may know those. Have any other manager whom they added change theirs.
4. Start the server as usual.
