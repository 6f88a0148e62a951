# Notes

## Open questions
There are none.

## What must always hold
1. An agreed box was drawn by two different labelers, or by a reviewer.
2. A drawn box supports at most one apple, and no drawn box is lost unless its report is rejected.
3. Matching gives the same result whichever labeler reports first.
4. A box in a tile lands on exactly the same pixels of the whole picture, and every pixel is in a tile.
5. An answer that names a region is saved only for a job with just that region.
6. A reviewer is asked about whatever the labelers disagree on, and nothing else.
7. No labeler sees another's boxes, or reviews.
8. Nobody does a tile twice, whatever is paused, resumed or rejected.
9. Accepted work is never changed. It's kept unless a manager withdraws its unfinished picture or rejects a labeler in it, and a rejection loses nobody else's report.
10. Work counts once. An accepted answer can be retried while its key is remembered, and neither that nor matching a picture again counts a box twice.
11. Nobody is given a job of a paused picture, even after a restart.
12. Once a labeler is rejected in a picture, they're never given a tile of it again. None of their boxes in it supports an apple or is shown to a reviewer, even if matching was under way or the server restarts.
13. After a rejection, no old verdict settles a drawn box that overlaps a gone apple.
14. A picture always has values that could have been added, and no two pictures share a URL.
15. A correction is saved whole, and survives a restart. A refused one changes nothing.
16. Disabling never leaves the team without an enabled manager, even if two disable each other at once.

## Other rules
Pictures and accounts
- Only people whom a manager has given an account may work, since anyone who could sign up twice could agree with themselves. A server holds one team.
- A side is at most 100,000 pixels. `tile_size` is 64 to 16,384, and `overlap` is from 16 to half of that. The last row and column of tiles stop at the picture's edge.
- A URL is http or https, has up to 2,000 bytes with any space or accent percent-encoded, is never fetched, and belongs to one picture at a time, as it's spelled.
- A role never changes. A disabled worker's reports still count.
- Disabling someone leaves their verdicts, the accounts that they added, and any job that they hold until its 30 minutes are up.
- A password has at least 8 characters and at most 4,096 bytes, and isn't a well-known one. On `PUT /password`, a bad new one gets 400, and a wrong old one 403 `bad_password`.

Claims
- A worker holds one job at a time. Claiming again returns it, and renews it for 30 minutes.
- After that someone else may take the place. Until they do, a late answer is accepted.
- A labeler gets a tile that someone else has done, if there is one, and otherwise the oldest free one. Disputes go oldest picture first. That order includes a job that they've just given back, and a rejected report's place.
- An `idempotency-key` is remembered for a day, and a worker may have 100,000 at once. A repeat of an accepted answer gets its 204 and changes nothing, whatever has happened to the picture since.
- A claim that repeats a key gets its first reply again, and holds nothing new, even if that picture has been paused, corrected or had a rejection since. But a dispute of a picture that has had a rejection is shown as it is now, or gets 409 `not_held` if the reviewer doesn't hold it.
- An answer that's refused saves nothing, and the worker keeps the job.
- An answer's refusals come in this order: 403, 400 for its JSON (as for a null or malformed `region`), 404, `not_held`, `wrong_region`, and then those for where its boxes lie.

Matching
- A picture is matched once all of its tiles are done. So it takes at least two labelers, and has no boxes or disputes until then.
- Two boxes are alike if they share at least half of their union.
- A box that ends less than 4 pixels from an edge between tiles is cut off, and one that stops any shorter is a whole apple. Boxes are compared only as far as such a cut.
- A box joins the most alike box of each other report, if they share a tenth of their union, and either it's that box's best match too or half of it lies inside that box. In a tie it joins them all.
- Alike boxes from different tiles always join if both are cut off. So two apples that cross the same part of an overlap go to a reviewer.
- A box *may be a slice* of one in the next tile of its row or column if they share a tenth of their union, most of that box is beyond its cut, and three quarters of it lie inside that box, not counting what's beyond that box's own cut. It joins every box of a report that it may be a slice of, unless it already joins one there that can't be a slice of any other. So where two apples' slices could be taken for each other's, a reviewer gets both apples.
- A spot is agreed if no report has two boxes in it, both labelers of each tile that shows half of the apple drew alike boxes, no side is left cut off, and every box fits the result. So three labelers don't outvote a fourth, but nobody has to draw a smaller slice.
- A side is left cut off unless a tile that doesn't cut it has an average within 4 pixels of it. Where two tiles of a row or a column have averages that overlap, they have to be alike, or one has to be cut off and lie half inside the other.
- The agreed box is the smallest around each tile's average of its two alike boxes, rounded outward.

Reviewing
- A reviewer isn't told who drew what, and the order of the disputes and their drawings goes by the boxes alone. The `region` is the disputed boxes with 32 pixels around them, and a verdict may go beyond it.
- Each box of a verdict has to touch a disputed box. It's refused if it shares seven tenths of its union with another in the verdict, or with one that's agreed already.
- A verdict is final, unless its picture has a rejection. Each disputed box supports the reviewer's box that it fits best, the first in a tie, or none.

Pausing
- Whoever holds a job of a picture that's being paused gets 409 `not_held` for their answer, and has to claim again, even once it's resumed.
- A paused picture keeps its status, counts and boxes, and is still matched if its tiles are done. Once it's resumed, its jobs have their old places in the order.

Rejecting
- A rejection works in any status, for a disabled labeler, and on a paused picture, which stays paused. The picture is `labeling` again, with no apples and no disputes.
- The rejected labeler loses any tile of the picture that they hold, and reviewers lose its disputes. Other labelers keep their tiles.
- Rejecting someone with no report in the picture gets 409 `nothing_to_reject`, even if they hold one of its tiles, which they keep.
- Once every tile has two reports again, the picture is matched as if the rejected ones had never been sent. Its disputes are numbered afresh.
- At that matching, a set-aside verdict's apple is *gone* if no spot has just that verdict's drawn boxes any more, and no box that the labelers now agree on is alike to it.
- A verdict from the last matching stands if the new one has a spot with the same boxes of the same reports, unless one of those overlaps a gone apple, or one of its own boxes would now be refused as `already_agreed` or `outside_picture`. Every other verdict is dropped, and doesn't come back at a later matching.

Correcting
- The corrected values are checked together, as a new picture's are. A field that's null or unknown gets 400.
- The picture keeps its id and its place, and stays paused if it was. Its URL can be corrected at any time, which takes no job from anyone.
- A new size gives the picture the tiles that it would have been added with. A tile stays if it has the same number and the same region. It keeps its reports, and whoever holds it.
- Whoever holds a tile that doesn't stay gets 409 `not_held` for their report, and has to claim again.
- A correction gets 409 `already_labeled` if a tile that has a report wouldn't stay, or a fully labeled picture would get another tile. A rejected report doesn't count, so rejecting or withdrawing is the way round.
- If every tile that's left has two reports, the picture is matched.
- Refusals come in this order: 403, 404, 400, `duplicate_url`, `already_labeled`.

Mistakes
- A box counts once its spot is settled, and an apple in two tiles counts in each. Every box of an agreed spot is good.
- A later verdict changes no earlier grade. A box stays `extra` or `split` even if a reviewer draws its apple in another spot afterward.
- Nobody has `missed` an apple unless their tile showed half of it, nor if a box of theirs in another spot fits it and supports no apple.
- Each of the boxes on one apple is a `split`, unless it fits another apple for which the spot has no box from that report.
- A box that doesn't fit its apple is `too_large` from 3/2 of its area, `too_small` up to 2/3, and otherwise `misplaced`.
- A box is graded against an apple that it fits if there is one, even if that was agreed in another spot.
- Tiles of a withdrawn picture, and rejected reports, stay in a labeler's count of `tiles`. The rejected ones also count in `rejected_tiles`.
- A rejection takes the picture's grades from every labeler who isn't rejected in it, and they're graded afresh as its spots are settled again. Verdicts that stand are graded as if they were given just after the new matching, in the order of their spots.
- A labeler who is being rejected keeps the grades that they have, and gets no more from that picture.
- Verdicts that saved no grades are taken back as if they had been given in the order of their disputes. No count goes below 0. If a labeler has no grade of the kind that's worked out for a box, one of their other boxes' is taken in its place, a good one first.
