# Reviews
Each review is as it was written. Since then, the first's bug 1 and its questions 1 and 2 have been mended, as have the second's bug 1 and the verdict in its bug 3. The first's question 3 is answered: a correction never throws a report away. README.md lists the wrong boxes that can still be agreed, and the limit on a repeated claim.

## 2027-01-09, at 085c247
Everything here was seen through the built server. A box is (x, y, width, height), and P is (100,50,50,50). Ann, Bo and Cy are labelers, and Rex is a reviewer.

### What was tried
- Odd bodies, URLs, names, passwords, paths and cursors, strangers and wrong roles, and repeated keys across a restart.
- Seven labelers, two reviewers and a manager who corrects, pauses and rejects, all at once, through 50 kills of the server. In 2,266 pictures, no accepted report was lost or counted twice, and no rejected or made-up box was listed.
- About 40,000 pictures with known apples, round or square, with many of them at tiles' edges and corners. That found bug 1.
- A queue of 30,000 pictures, and the largest pictures, of 102,400 boxes. No request or matching took over 3 s.
- Holds just before and after their 30 minutes, by the real clock and across restarts.
- Data from before rejecting was added, and README.md's steps for regaining control.

### Bugs
**1. Two apples that meet at a tile's edge are agreed as three, though everyone drew them exactly.**
- Input: a picture of 900 by 400, with the default `tile_size` and `overlap`. It has two round apples, (208,50,300,300) and (452,50,300,300). Ann and Bo each draw just what shows of them: (208,50,300,300) and (452,80,60,240) in tile 0, and (0,80,60,240) and (4,50,300,300) in tile 1.
- Right: those two apples, or a dispute. README.md says that the default overlap is enough for apples of up to 640 pixels, and that it lists the cases in which a wrong box can be agreed. This is none of the three: the overlap is over a fifth of an apple, and nobody stopped short or left out a slice.
- Seen: the picture is `done`, with no dispute and three apples. The third is (448,80,64,240), with four boxes as its support: both labelers' slices of the one apple, and both of the other. All eight boxes are graded good.
- How often: it's rare, since one apple has to end about 4 pixels inside one side of the overlap, and the other start about 4 inside the other side. There it happened at every width that was tried from 240 to 500 pixels, and from 170 with an overlap of 32. It also happens between rows, and now and then up to 2 pixels away if the labelers are shaky.

**2. (Slight.) A password within NOTES.md's limit is refused.**
- Input: `POST /workers` with a password of 1,400 different Chinese characters.
- Right: 201, since NOTES.md allows "8 to 4,096 characters".
- Seen: 400 `bad_password`, "It can be at most 4096 bytes".

### For the owner to decide
These follow the rules as they're written, but could hurt. The worst is first.
1. **A rejection can lose an apple that a reviewer confirmed, with no warning.** Bo draws P, and Ann only (115,65,15,15) inside it, which makes two disputes. Rex draws P in Bo's, and so nothing in Ann's. Bo is rejected, and Cy draws nothing. The empty verdict stands and the other is dropped, so the picture is `done` with no apples, and nobody is asked. It's the same if Ann draws P exactly, Bo draws one box over the whole picture, and Rex draws P in Bo's dispute, which comes first. P is then refused in Ann's, and after the rejection her box counts as `extra`. Should a verdict stand once an apple beside it has gone?
2. **A report for a tile's old region can be saved on the wrong pixels.** In a picture of 900 by 400, Ann holds tile 1, at x = 448, and `overlap` is corrected to 100. Her tool renews the claim, which gives tile 1 at x = 412, and sends the P that she had drawn. It gets 204, and is saved at x = 512, where she drew it at 548. README.md warns of this, but the server can't tell. A verdict is alike, with no warning in README.md: after a rejection and a renewal, an empty verdict meant for the old dispute 0 settled a new dispute 0 about another apple. Should an answer have to name the claim that it's for?
3. **A wrong size can't be mended once a picture is fully labeled, except by rejecting good labelers** (the open question in NOTES.md). After that both labelers' claims get 204, so a team of two or three can't finish the picture without withdrawing it and adding it again. A mistyped correction can lead there too: with tile 0 of 900 by 400 done, `width` 512 finishes the picture, and then going back to 900 and withdrawing both get 409.
4. **README.md's three wrong boxes at a tile's edge are real,** and you've accepted them already. In a picture of 951 by 510 with an overlap of 16, the round apples (44,39,469,469) and (487,41,442,442) are agreed as (44,39,885,469). They also give (487,160,26,204), a false apple like bug 1's, which README.md doesn't mention.
5. **One box around more than ten apples isn't graded `merged`.** Bo's box around Ann's twelve made 13 disputes, and gave him 12 `missed` and 1 `extra`.

## 2027-01-09, a second review, at 8c29d82
This looked where the first didn't. The code is unchanged, so its findings are still open. The names are as above, and Sue is a second reviewer. Boxes are in the picture's pixels, unless they're said to be sent.

### What was tried
- Millions of made-up clusters at tiles' edges and corners, with apples that hide each other and are drawn only as far as they show, slices left out, and other tile sizes and overlaps. That search used a scratch copy of the matching rules, and each find below was then seen through the built server.
- Pictures of 5,000 touching apples, where one labeler's boxes are shifted, have x and y swapped, or go around groups.
- Two verdicts at once, and keys that are repeated after a rejection, on accounts and on a very large dispute.
- Twenty reviewers at once in a picture of 102,400 disputes: nothing failed, and a labeler's claim waited up to 2.7 s. A claim behind 100,000 paused pictures took 0.1 s.
- A small store's files, each cut short, emptied, removed and with a bit flipped, after a kill and after a clean stop. The server lost nothing or refused to start, except that a journal cut short after a kill loses its end, with a line in the log.
- A second server on the same data, also through a link, writes that fail as on a full disk, and SIGTERM during matching. No accepted report was lost or counted twice, and the log had no password or token.
- Little memory. The largest picture is matched with `STET_MEMORY=512M`. With 256M it was still `matching` after 25 s, while other pictures went on.

### Bugs
**1. Two apples behind a third are agreed as one wide box and a false apple, though everyone drew them exactly.**
- Input: a picture of 900 by 500, with the default `tile_size` and `overlap`. It has three round apples. From front to back, what shows of them is F (368,104,206,206), B (443,158,298,298) and A (261,199,254,285). Each shows in one piece, and over three fifths of it. Ann and Bo each send (368,104,144,206), (443,302,69,130) and (261,199,251,285) for tile 0, and (0,104,126,206), (0,158,293,298) and (0,347,67,131) for tile 1.
- Right: F, B and A, or a dispute. NOTES.md says that two apples that cross the same part of an overlap go to a reviewer, and README.md that the default overlap is enough for apples of up to 640 pixels that hide each other. This is none of README.md's three cases.
- Seen: the picture is `done`, with no dispute. Its apples are F, (261,158,480,326) around both A and B, and (443,302,72,176), which is a slice of each. All twelve boxes are graded good. It's the same with F's boxes left out.
- How often: a few in millions of random clusters. It isn't the first review's bug 1: A and B both cross the whole overlap, and both are lost. Another is (358,76,154,262), (444,330,68,90) and (303,244,207,219) sent for tile 0, with (0,76,172,262), (0,244,204,183) and (0,353,62,106) for tile 1.

**2. (Slight.) Two verdicts at once give a labeler a mistake that neither order gives.**
- Input: in a picture of 500 by 400, Ann draws X (100,100,100,100) and Y (190,100,100,100), and Bo nothing. Rex holds X's dispute and Sue holds Y's. At the same moment Rex sends Y and Sue sends X, so each draws the other's apple.
- Right: Ann gets 1 good and 1 `extra`, as she does in either order. NOTES.md grades a box against an apple that it fits, even in another spot, and README.md says that a verdict's save checks that the data that it used is unchanged.
- Seen: both get 204, and Ann gets 2 `extra`, in 100 tries of 100. The apples are right.

**3. (Slight.) Two repeats of an `idempotency-key` get an error in place of their first reply.**
- Input: Ann draws P and Bo nothing, and Rex's verdict of P with a key gets 204. Ann is rejected, Cy draws (300,300,40,40), and Rex claims the new dispute 0. His tool repeats the first verdict with its key.
- Right: 204 again, as it gets before the rejection, since README.md calls a write with a key safe to retry. Seen: 400 `outside_dispute`, as if it had never been accepted.
- Input: a picture of 4,352 by 4,352 with `overlap` 256, in which Ann and Bo send 60 boxes over the whole of each tile. Rex claims its dispute twice with one key.
- Right: the first reply again, as NOTES.md says under Claims. Seen: 409 `already_done`.

### For the owner to decide
The worst is first.
1. **One bad labeler can make a dispute that no verdict can settle rightly.** In a picture of 1,800 by 1,800, Ann draws 35 by 35 touching apples of 50 pixels, from the corner. Bo's boxes are all 25 pixels right and down. That's one dispute, of the whole picture, and the right verdict of 1,225 boxes gets 400. Giving it back returns it again, ahead of later pictures, until a manager pauses the picture or rejects Bo. A verdict of 1,000 makes the picture `done` with 225 apples missing, and gives Ann 300 `extra`. Uneven apples did it too, with an `overlap` of 256 and Bo's x and y swapped: one dispute had 33,709 boxes. Should so large a spot be divided, or shown to a manager?
2. **Two more wrong boxes at a tile's edge are agreed, which README.md's three cases leave out.** Both follow NOTES.md.
   - In 900 by 400, Ann draws (300,100,212,250), up to tile 0's edge, Bo stops 8 pixels short, and both leave the rest out of tile 1. The picture is `done` with (300,100,208,250), though Ann's box says that the apple goes on. If Bo stops 7 short, a reviewer is asked.
   - An apple that's hidden across the overlap, and shows on both sides, is agreed as two. In 900 by 500, (240,140,284,283) behind two others became (240,140,205,283) and (513,305,11,11).
3. **Of two bad labelers in a picture, only the first to be rejected keeps their grades.** Ann and Bo each have 1 `extra`. Rejecting Bo and then Ann leaves his, and clears hers, though README.md keeps a rejected labeler's grades as evidence. Her `rejected_tiles` is all that's left.
4. **A reviewer can't confirm two apples that labelers could have agreed.** (100,100,100,100) and (110,105,100,100) are both agreed if Ann and Bo draw both. If Bo draws only the first, a verdict of both gets 400 `duplicate_box`, and a verdict of one gives Ann 2 `split`. And if both labelers draw P twice, a pixel apart, it's agreed as two apples.
