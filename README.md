# Boxes Around the Apples

An HTTP service for outlining every apple in photographs that are hosted elsewhere. Each picture is cut into overlapping tiles, and two different labelers draw boxes in each tile. The service pairs their boxes, joins those that a tile's edge cut, and makes a small job for a reviewer out of each spot that they disagree about. The team gets the agreed boxes, and each labeler's typical mistakes, and can have a bad labeler's work done again.

## Running it

    stet build
    MANAGER_NAME=meg MANAGER_PASSWORD='a long password' tmp/main

That adds the first manager, listens on 127.0.0.1:8080 (`HOST`, `PORT`), and keeps its data in data/ (`DATA`). In another shell, this takes a picture of one tile from start to finish:

```sh
call() { curl -s "127.0.0.1:8080$3" -X "$2" -H "Authorization: Bearer $1" ${4:+--json "$4"}; }
field() { grep -o "\"$1\":\"[^\"]*" | head -1 | cut -d'"' -f4; }
login() { curl -s 127.0.0.1:8080/login --json '{"name":"'$1'","password":"a long password"}' | field token; }
region() { grep -o '"region":{[^}]*}'; }
hire() { call $meg POST /workers '{"name":"'$1'","password":"a long password","role":"'$2'"}' | field id; }

meg=$(login meg)
ann_id=$(hire ann labeler); bo_id=$(hire bo labeler); rex_id=$(hire rex reviewer)
ann=$(login ann); bo=$(login bo); rex=$(login rex)
id=$(call $meg POST /pictures '{"url":"https://example.com/row-1.jpg","width":500,"height":400}' | field id)

# Ann sees two apples where Bo sees one.
two='"boxes":[{"x":100,"y":50,"width":50,"height":50},{"x":150,"y":50,"width":50,"height":50}]'
one='"boxes":[{"x":100,"y":50,"width":100,"height":50}]'
claimed=$(call $ann POST /tiles/claim | region)
call $ann POST /pictures/$id/tiles/0/report "{$claimed,$two}"
claimed=$(call $bo POST /tiles/claim | region)
call $bo POST /pictures/$id/tiles/0/report "{$claimed,$one}"

sleep 1  # The picture is matched in the background.
claimed=$(call $rex POST /disputes/claim | region)
call $rex POST /pictures/$id/disputes/0/verdict "{$claimed,$two}"

call $meg GET /pictures/$id/boxes
call $meg GET /workers/$bo_id/mistakes
```

## If the only manager is lost or can't be trusted
1. Stop the server, and start it on the same data with a `MANAGER_NAME` that no account has, and a new `MANAGER_PASSWORD`. That adds a manager. A name that's taken adds nobody, and doesn't reset a password or enable anyone. Leave `HOST` unset and use a `PORT` that no proxy passes on, so that the old manager can't disable the new one first.
2. Log in as the new manager, find the old one in `GET /workers`, and `POST /workers/:id/disable` them. That ends their tokens too.
3. If they can't be trusted, disable any account that you don't know, and set new passwords for the labelers and reviewers, since a manager may know those. Have any other manager whom they added change theirs.
4. Start the server as usual.

## Routes
A box is `{x, y, width, height}` in whole pixels. **A report's boxes are measured from the corner of its tile's `region`, and every other box from the picture's corner.** A list takes `limit`, and `from` for the `next` of the page before. An error is `{error, message}`.

| Who | Route | What it does |
|-|-|-|
| Anyone | `POST /login`, `GET /healthz` | `{name, password}` gets a bearer `token`, which `POST /logout` ends |
| Any worker | `PUT /password` | `{old_password, password}` changes their own, ends all their tokens, and gets a new `token` |
| Labeler | `POST /tiles/claim` | Gets `{picture, tile, url, region, held_until}`, or 204 if there's no work. `DELETE` gives it back |
| | `POST /pictures/:id/tiles/:tile/report` | `{region, boxes}`, up to 200: each apple in the region, or as much of it as shows |
| Reviewer or manager | `POST /disputes/claim` | Gets `{picture, dispute, url, region, reason, drawings, agreed_nearby, disputed_nearby, held_until}`, or 204. The nearby boxes belong to other spots, and aren't to be drawn. `DELETE` gives it back |
| | `POST /pictures/:id/disputes/:dispute/verdict` | `{region, boxes}`, up to 1,000: the apples that are really there, which may be none |
| Manager | `POST /pictures` | `{url, width, height}`, and optionally `tile_size` (512) and `overlap` (64), for up to 256 tiles. Keep `overlap` at a tenth of the widest apple or more |
| | `GET /pictures`, `GET /pictures/:id` | Progress. `status` goes through `labeling`, `matching`, `reviewing` and `done`, and `is_paused` says whether it's set aside |
| | `GET /pictures/:id/boxes` | The `apples` so far, each with its `box`, the drawn boxes that `support` it, and its `reviewer` if it had one |
| | `PATCH /pictures/:id` | Corrects any of `url`, `width`, `height`, `tile_size` and `overlap`, and gets the picture |
| | `DELETE /pictures/:id` | Withdraws a picture that's still being labeled, with its reports |
| | `POST /pictures/:id/pause`, `POST /pictures/:id/resume` | Sets a picture aside, as when its URL stops working, or brings it back |
| | `POST /pictures/:id/reject` | `{labeler}`, a worker's id: rejects all their reports in it for good, and gets the picture. If they have none, it gets 409 `nothing_to_reject` |
| | `GET /workers/:id/mistakes` | A labeler's `tiles`, `rejected_tiles`, `good_boxes` and `mistakes`, with the commonest first |
| | `GET /workers/:id/pictures` | Like `GET /pictures`, but just those in which that labeler has a report that isn't rejected |
| | `POST /workers`, `GET /workers` | `{name, password, role}`, where the role is `labeler`, `reviewer` or `manager` |
| | `POST /workers/:id/disable`, `POST /workers/:id/enable` | Shuts anyone else out, even another manager, or lets them back |
| | `PUT /workers/:id/password` | Sets a labeler's or a reviewer's `{password}` |

A dispute's `reason` is `count` (two apples against one), `missed` (someone drew nothing there), `outline` (the boxes differ too much) or `cut_off` (the apple runs off a tile, and the rest of it isn't agreed). A mistake is `missed`, `extra`, `merged`, `split`, `too_large`, `too_small` or `misplaced`. NOTES.md has the exact rules.

**A tool should send `region` with every report and verdict, just as it was in the claim that the boxes were drawn for.** After a correction or a rejection, a renewed claim can give the same number with other pixels. An answer for the old region then gets 409 `wrong_region`, which saves nothing, and the worker keeps the job. A null or malformed `region` gets 400. An answer without one is taken to be for the job that's held now, so it can land in the wrong place.

A write may have an `idempotency-key` header, which makes it safe to retry. A key is remembered for a day, and a worker may have 100,000 at once. A repeat of an accepted report or verdict gets its 204 and changes nothing, whatever has happened to the picture since. **A claim's reply is kept only up to 1 MiB,** which is a dispute of some 20,000 boxes, or up to 2,000 bytes if the server is short of memory or disk. Repeating a larger one gets 409 `already_done`. Claim again with a new key, which returns the job that's held.

None of a paused picture's tiles or disputes is handed out, and whoever held one gets 409 `not_held` for their answer. Its status, counts and boxes stay as they are, and it's still matched if its tiles are done. Once it's resumed, its jobs have their old places in the order.

## Correcting a picture
The corrected values are checked together, as a new picture's are. The picture keeps its id and its place, and stays paused if it was. Its URL can be corrected at any time, which takes no job from anyone.

A new size gives it the tiles that it would have been added with. A tile that keeps its number and its region keeps its reports and holds. Whoever holds any other gets 409 `not_held` for their report. Their next claim may have the same number with another `region`, and a report that names the old one then gets 409 `wrong_region`.

**A correction never throws a report away.** If a tile that has one would change, or a picture that's fully labeled would get another tile, it gets 409 `already_labeled`. To go ahead anyway, reject the labelers whose reports are in the way, or withdraw the picture if it's still being labeled.

## Rejecting a labeler's work
The picture goes back to `labeling`, with no apples and no disputes. Other labelers do the rejected tiles, and then it's matched again. A verdict stands if its spot has the very same drawn boxes, unless its apple has been agreed elsewhere now, a correction has left it outside the picture, or one of those boxes overlaps a *gone* apple. That's an apple of a verdict whose spot is no more, which the labelers don't now agree on, so a reviewer is asked again. The rejected labeler keeps their grades, as evidence, and everyone else's from that picture are taken back and given afresh. NOTES.md has the exact rules.

**Verdicts from before this feature didn't save their grades, or the order that they came in.** So a rejection works those grades out again, as if the picture's old verdicts had been given in the order of its disputes. That's exact if they were, as with one reviewer, or if the disputes lie apart from each other. Otherwise a labeler's `missed` can be off, and a box can be left under the wrong kind. No count goes below 0. If a labeler has no grade of the kind that was worked out for a box, one of their other boxes' is taken in its place, a good one first, so that no box counts twice.

Other writes wait while a rejection is saved, which takes about 1.5 s for the largest picture. The first start on older data indexes its reports, and an older build refuses the data once this one has used it.

## When a wrong box can be agreed
Where two apples' slices at a tile's edge could be taken for each other's, a reviewer is asked. In these cases nobody is. They're all that reviews and searches of millions of made-up apples have found, which doesn't prove that there are no more.

Even if everyone draws exactly:
- **The overlap is under a tenth of an apple's width.** Two apples that hide each other at the edge can then be agreed as one, and their slices as a false apple. The default of 64 suits apples of up to 640 pixels.
- **Two apples both cross an overlap, and others hide most of their slices.** They can be agreed as one wide box and a false apple, if a slice is under a tenth as long as its apple along the edge, or its apple's box in the other tile is at most twice as wide as the overlap.
- **Crowded apples end in the same part of an overlap, or at a corner of four tiles.** One can take another's thin slice for its own, which stretches its box to the end of that slice.
- **An apple is hidden across the overlap, and shows on both sides.** It's agreed as two.

If the labelers slip:
- **All four stop 4 pixels or more short of the edge.** Their boxes count as whole apples, so one wide apple can be agreed as two.
- **One draws up to the edge, the other stops 8 pixels or more short, and the rest is left out of the next tile.** Their average isn't cut off, so part of the apple is agreed as all of it.
- **Two apples both cross an overlap, and all four leave out the slice of the far one.** That looks just like one long apple, so the two are agreed as one.
- **Both labelers of a tile make the same mistake.** If both draw an apple twice, it's agreed as two. And one loose box that's still alike to the other's moves the agreed box halfway to it.

## How sure it is
The numbers are those of the rules in NOTES.md.

**Proved, for every input:**
- (1, 2) Each apple in `GET /pictures/:id/boxes` has a reviewer, or is supported by saved boxes from two different labelers. No saved box supports two apples. The list has just the settled spots' apples, pixel for pixel, and leaves none out.
- (2) Once a picture is matched, each of its saved boxes is in exactly one spot, unchanged, and a spot has no other boxes. A verdict gives each disputed box to the reviewer's box that it fits best, if it fits any. That the apple's `support` then lists all of those is only tested.
- (3) Two reports are accepted and saved alike in either order, and the same saved reports always give the same spots. Matching saves just those spots, except that after a rejection a dispute may be settled by an earlier verdict on the same drawn boxes.
- (4, 5) A report of up to 200 boxes is accepted just if its labeler holds the tile, it names no other region, and every box is inside it. A claim's `region` has just that tile's pixels, and each box is saved on exactly the same pixels of the picture. A report that names no region goes by the labeler's latest claim, so boxes that were drawn before a correction can land in the wrong place. Every pixel is in some tile.
- (4, 9) A correction never moves, resizes or removes a tile that has a report. If it does that to a tile that someone holds, they lose the hold. That a new size is refused only when it has to be, and takes no unchanged tile from its holder, is only tested.
- (6) The reviewers' queue has every disputed spot, and nothing else. A tile stays in the labelers' queue until two different labelers have reported it. So a picture that's `done` has two reports of each tile, and no open dispute.
- (6) A spot is never agreed without a reviewer if one labeler drew two of its boxes in the same tile. That a spot's boxes are all of the same apple is only tested.
- (7) What a labeler is told on claiming, giving back or reporting a tile doesn't depend on anyone's saved boxes, or on any spot or count of mistakes. That includes refusals, but not how long a reply takes.
- (8) A job never has more workers than it needs, and nobody does it twice. A claim takes another's place only once their hold has run out. That a hold lasts 30 minutes is only tested.
- (9) A report comes from the worker who holds the tile, and is never edited. It's removed only if its labeler is rejected in that picture, or the picture is withdrawn. A picture can be withdrawn only while one of its tiles still needs a report. It's matched only after all its tiles are done, and not again without a rejection.
- (11) Nobody holds a job of a paused picture, or is newly given one. A pause ends the holds on that picture alone, and doesn't change who has done each job. That the routes do mark it as paused or resumed is only tested.
- (12) A labeler who is rejected in a picture has no report in it, no spot has a box of theirs, and none supports a listed apple. That a reviewer is shown only the spots' boxes is only tested.
- (9, 12) A labeler can be rejected just if they have a report in the picture. That removes their reports and holds in it, and leaves every other report and every other hold on a tile as it was. Each tile that lacks a report is queued again, for someone who hasn't done it. The rejected labeler never holds one of that picture's tiles again.
- (14) Every picture has a URL of up to 2,000 bytes that passed the check for a web address, and at most 256 tiles. A correction doesn't pause or resume its picture, undo a rejection, or change another picture's URL or size. An allowed new URL alone takes no job from anyone, and is refused just if another picture has it.
- (13) At a matching after a rejection, no earlier verdict settles a spot in which a drawn box overlaps a gone apple. That the other verdicts do stand is only tested.
- (10) Once its caller is known and its JSON is read, nothing refuses a report or a verdict but the store's write, which knows a repeat. That a repeat then gets its 204 and changes nothing is only tested.
- (5) A verdict that names a region is saved only if its dispute has just that region. That a claim gives that same region, and that a verdict which names it is accepted, are only tested.

**Where the proofs stop:**
- They're of the functions that the routes call. They don't cover signing in, reading or writing JSON, whether a route passes the right values on, or a labeler's route that isn't listed in src/privacy.stet. They take the store's word for what it does.
- They don't cover what the store does with a repeat of an `idempotency-key`. A repeated claim can show a job that has been paused or corrected since, though it gives no hold on it.
- Most of them rest on the rules for the saved data in src/validity.stet. A new server is proved to meet those, and every route and job to keep them. Nothing checks them of data that an earlier version saved.
- They say nothing of a call that panics, which saves nothing. Matching and a verdict are worked out first and saved afterward. Each save checks that the data that they used is unchanged, and saves nothing if not.
- What counts as "fits", "alike" or a web address is only tested.

**Checked at every change to the data:** only a manager adds, corrects, pauses, resumes or withdraws a picture or rejects a labeler, and only a labeler reports. No two pictures share a URL, and a tile that's reported or held keeps its region. Nobody holds a job of a paused picture. A manager is still enabled after their own change, so the team always has one. A spot changes only once, when a reviewer or a manager who holds it settles it in their own name, and is removed only by a rejection. A rejection leaves no spot, and no report or hold of that labeler's. It sets the picture's verdicts aside, and the next matching may use only those. Rule 9's proved part and the state of both queues are checked again too.

**Only tested:**
- Which boxes are grouped, which spots are disputed and why, and where an agreed box lies. Matching is compared with a plain version of NOTES.md on 6,000 small pictures. Apples that everyone drew exactly are agreed exactly. On made-up orchards with shaky labelers, over 99% of the apples are agreed within 2 pixels, none wrongly, and the rest go to a reviewer. None is agreed wrongly with larger apples either, up to ten times as wide as the overlap, nor with pairs that meet in an overlap, round or partly hidden. Doubting slices sends under one more apple in 100 to a reviewer. The cases in which a wrong box can be are listed above.
- That the labelers' names and the order of their boxes make no difference to what's agreed, and that the order of the disputes doesn't show who drew what.
- Which job a worker gets, where each tile lies, what a reviewer is shown, which verdicts are refused, and how mistakes are graded and counted. Labelers who draw exactly get no mistakes, if each apple is drawn in the first dispute that has a piece of it.
- That the handlers pass the right data to and from the proved code, and what each role may call. Two servers that differ only in one labeler's boxes send the other labelers the same replies.
- That pausing changes no status or count, that a claim finds the other pictures' jobs, and that resumed jobs have their old places. Random runs of the server are compared with a plain model.
- (10) That a rejection takes back the right grades, old verdicts' too, and that no box counts twice. That no apple under a disputed box is lost. Which verdicts stand, and that they're refused and graded just as if a reviewer gave them in order. Which pictures are listed for a labeler. The plain model covers rejections, and they're raced with reports, matching, verdicts and each other.
- (15) That a correction is checked as a new picture is, is saved whole or not at all, and keeps the picture's place. Random corrections among claims and reports are compared with a plain model, and they're raced with reports, matching, crashes and each other.
- Who may disable whom, changing a password, and the steps for regaining control. Managers who disable each other at once are tested with crashes too.
- That a labeled picture does get matched, and that accepted work survives crashes, disk faults and races, and counts once.
- The largest pictures, of 102,400 boxes, which test/largest.stet takes through the built server, with corrections and a rejection in each.
