# Notes

## Rules that must always hold
1. Every full row, gaps included, is exactly as wide as the container.
2. Every picture appears once, in the order that I gave, and none overlaps another or leaves the container.
3. No picture is stretched or squashed by more than a pixel, or shrunk to nothing.
4. Pictures that I marked as belonging together share a row.
5. The last row is never blown up to fill, and I'm told truthfully whether it was left short.
6. No other row breaks would stray less from the target, which is taller for a row with a featured picture. Of two sets that stray equally, the one whose earlier rows hold fewer pictures wins, up to README.md's limit on recognizing a tie. In a growing gallery, this goes for the pictures that a batch places: the open rows' and its own.
7. My gallery is only refused if a group can't fit in a row, or its best breaks make it too tall to measure, even if worse ones wouldn't. A matched last row counts at its new height.
8. In a growing gallery, a settled picture never moves or changes size, and is given to me as settled exactly once, in order.
9. After every batch, the settled and open rectangles together keep rules 1 to 5.
10. An empty or refused batch leaves the gallery as it was.
11. A gallery that I begin from a bookmark's two numbers has the rectangles of one that was never interrupted, and no bookmark causes a panic, then or later.
12. A batch's time, and the memory kept, never depend on how many pictures have settled.
13. `match_last_row` never changes a break, or any rectangle outside a short last row.
14. With it on, a short last row is exactly as tall as the row above is drawn. It stays at its target only if there's no row above, either row has a featured picture, the row above is under 4/5 or over 5/4 of the row height, it wouldn't be short at the new height, or the row above has settled, which with one open row it always has.
15. A matched row that repeats the start of a longer row above it stands exactly under those pictures, in whole, growing and resumed galleries alike. It repeats them if every one of its pictures has exactly the proportions of the one at its place above, in any unit.

## Other rules
- Featuring a picture makes its whole row aim higher, so its neighbors grow with it. That promises it no size: a panorama can't be wider than the container, and a picture can stay as it was, or shrink if another is featured too or its row loses its match.
- A mark that keeps the last picture with the next one is ignored, so that any page of a longer gallery can be laid out.
- If a short last row's nearest whole widths would reach the edge, the row's total is rounded instead.
- An empty gallery has no rectangles, a height of 0 and no short row.
- A batch that has a group too wide, and is also too tall, is refused for the group.
- A bookmark is judged by its two numbers alone. One that no gallery with these options could have given is still accepted.
- A growing gallery may count past 10¹⁵ pictures, so one that began near there can give a bookmark that would be refused.
