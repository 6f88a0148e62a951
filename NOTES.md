# Notes

## Open questions
SPEC.md is a brief, so these were decided here, and the owner may want them otherwise.
- **Who may work?** Only people whom a manager has given an account, since anyone who could sign up twice could agree with themselves. A server holds one team.
- **How alike are two boxes of the same apple?** They share at least half of their union.
- **Does a majority settle a disagreement?** No. Where tiles overlap, three labelers may draw an apple that a fourth left out, and that still goes to a reviewer.

## What must always hold
1. An agreed box was drawn by two different labelers, or by a reviewer.
2. A drawn box supports at most one apple, and no drawn box is lost.
3. Matching gives the same result whichever labeler reports first.
4. A box in a tile lands on exactly the same pixels of the whole picture, and every pixel is in a tile.
5. A reviewer is asked about whatever the labelers disagree on, and nothing else.
6. No labeler sees another's boxes, does the same tile twice, or reviews.
7. Work that was accepted is never changed, counts once, and is kept unless a manager withdraws its unfinished picture.
