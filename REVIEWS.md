# Reviews

## 2027-01-09, at 085c247
Everything here was seen through the built server. A box is (x, y, width, height), and P is (100,50,50,50). Ann, Bo and Cy are labelers, and Rex is a reviewer.

### What was tried
- Odd bodies, URLs, names, passwords, paths and cursors, strangers and wrong roles, and repeated keys across a restart.
- Seven labelers, two reviewers and a manager who corrects, pauses and rejects, all at once, through 50 kills of the server. In 2,266 pictures, no accepted report was lost or counted twice, and no rejected or made-up box was listed.
- About 40,000 pictures with known apples, round or square, with many of them at tiles' edges and corners. That found bug 1.
- A queue of 30,000 pictures, and the largest pictures, of 102,400 boxes. No request or matching took over 3 s.
- Holds just before and after their 30 minutes, by the real clock and across restarts.
- Data from before rejecting was added, and README.md's steps for regaining control.

### Bugs
**1. Two apples that meet at a tile's edge are agreed as three, though everyone drew them exactly.**
- Input: a picture of 900 by 400, with the default `tile_size` and `overlap`. It has two round apples, (208,50,300,300) and (452,50,300,300). Ann and Bo each draw just what shows of them: (208,50,300,300) and (452,80,60,240) in tile 0, and (0,80,60,240) and (4,50,300,300) in tile 1.
- Right: those two apples, or a dispute. README.md says that the default overlap is enough for apples of up to 640 pixels, and that it lists the cases in which a wrong box can be agreed. This is none of the three: the overlap is over a fifth of an apple, and nobody stopped short or left out a slice.
- Seen: the picture is `done`, with no dispute and three apples. The third is (448,80,64,240), with four boxes as its support: both labelers' slices of the one apple, and both of the other. All eight boxes are graded good.
- How often: it's rare, since one apple has to end about 4 pixels inside one side of the overlap, and the other start about 4 inside the other side. There it happened at every width that was tried from 240 to 500 pixels, and from 170 with an overlap of 32. It also happens between rows, and now and then up to 2 pixels away if the labelers are shaky.

**2. (Slight.) A password within NOTES.md's limit is refused.**
- Input: `POST /workers` with a password of 1,400 different Chinese characters.
- Right: 201, since NOTES.md allows "8 to 4,096 characters".
- Seen: 400 `bad_password`, "It can be at most 4096 bytes".

### For the owner to decide
These follow the rules as they're written, but could hurt. The worst is first.
1. **A rejection can lose an apple that a reviewer confirmed, with no warning.** Bo draws P, and Ann only (115,65,15,15) inside it, which makes two disputes. Rex draws P in Bo's, and so nothing in Ann's. Bo is rejected, and Cy draws nothing. The empty verdict stands and the other is dropped, so the picture is `done` with no apples, and nobody is asked. It's the same if Ann draws P exactly, Bo draws one box over the whole picture, and Rex draws P in Bo's dispute, which comes first. P is then refused in Ann's, and after the rejection her box counts as `extra`. Should a verdict stand once an apple beside it has gone?
2. **A report for a tile's old region can be saved on the wrong pixels.** In a picture of 900 by 400, Ann holds tile 1, at x = 448, and `overlap` is corrected to 100. Her tool renews the claim, which gives tile 1 at x = 412, and sends the P that she had drawn. It gets 204, and is saved at x = 512, where she drew it at 548. README.md warns of this, but the server can't tell. A verdict is alike, with no warning in README.md: after a rejection and a renewal, an empty verdict meant for the old dispute 0 settled a new dispute 0 about another apple. Should an answer have to name the claim that it's for?
3. **A wrong size can't be mended once a picture is fully labeled, except by rejecting good labelers** (the open question in NOTES.md). After that both labelers' claims get 204, so a team of two or three can't finish the picture without withdrawing it and adding it again. A mistyped correction can lead there too: with tile 0 of 900 by 400 done, `width` 512 finishes the picture, and then going back to 900 and withdrawing both get 409.
4. **README.md's three wrong boxes at a tile's edge are real,** and you've accepted them already. In a picture of 951 by 510 with an overlap of 16, the round apples (44,39,469,469) and (487,41,442,442) are agreed as (44,39,885,469). They also give (487,160,26,204), a false apple like bug 1's, which README.md doesn't mention.
5. **One box around more than ten apples isn't graded `merged`.** Bo's box around Ann's twelve made 13 disputes, and gave him 12 `missed` and 1 `extra`.
