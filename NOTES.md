# Notes

## Open questions about the spec
- May renaming a set change which tied combinations are shown? It does, since the lots are drawn from
  the names. Items can't be hashed, and lots that were drawn from the sets' positions would always let
  the same places in the list win. So a translated chart shows another sample.

## Rules that must always hold
1. A set's bar covers a column exactly when that column's items belong to the set.
2. No item is lost or counted twice: shown and omitted counts add up to the number of distinct items,
   for the chart and for each set.
3. The focus is one unbroken bar, unless it's empty. A piece doesn't count as a bar.
4. Sets that share a row have no item in common, even an omitted one, and never interleave, pieces
   included.
5. Everything is inside the size that I gave, and no label, bar or piece is drawn over another.
6. Nothing is omitted while something smaller is shown, except to give the focus its bar.
7. If some order of the shown columns leaves every set unbroken, then no set is broken, whatever the
   options.
8. Items with identical memberships are in one column, or are omitted together.
9. Nothing is omitted unless the largest omitted combination would exceed the most columns, has fewer
   items than the least count, or wouldn't fit. With the rest shown, it fits only if the band that
   would remain does too.
10. The caller's gaps, and limits on columns and bars, are kept. Only the first combination may have
    fewer items than the least count.
11. A refusal asks for the least width or height that would do.
12. With the rest shown, every set that has items is drawn, and it has a piece exactly when some of
    its items are omitted.
13. With the focus first, a focus that has items starts at the left edge, unless no set is broken and
    starting there would break one.
14. Putting the focus first never changes what's shown, what's omitted or any count.
15. The same sets give the same bars, in whatever order each lists its items.
16. No set is favored for its place in my list, when only some combinations of one size are shown.

## Other rules
- Combinations are taken largest first, until one doesn't fit or breaks a limit. Those of one size are
  taken by lot, as README.md says. The lots have no say in the order of the columns, or of `omitted`,
  where those of one size are listed by their sets.
- The first combination is always shown: the focus's largest, or else the largest, by lot if there are
  several. The focus's others can be omitted like any other.
- With the rest shown, one band at the right edge stands for all the omitted items, if there are any.
  It takes room as a last column with that many items would, but isn't one, and has no say in their
  order.
- A piece starts at the band's left edge, and is as thick as a bar. Its width is its set's share of
  the omitted items times the band's width, rounded down, but at least 1.
- Names are never cut short. The name of every set that has items must fit in the width, even if the
  set won't be drawn.
- The width must hold one column, or two and a gap with the rest shown, even if there are no items.
  If that's more than any width can be, the refusal is `:too_wide`.
- If the rows don't fit in the height, the layout fails. No set is dropped to save a row.
- A request with several faults is refused for its focus first, then its width, then its height.
- Columns are ordered for the least total of bars, even if one set takes most of the breaks or another
  order would save a row. With the focus at the edge, that's the least among the orders that start
  with it.
- Putting the focus first can change the number of rows, so a height that does without it may be
  refused.
- A label sits on top of its set's widest bar, and slides left to stay over the set's bars and in the
  chart. If the set has no bar, the label sits on its piece, and slides left to stay in the chart.
- A set keeps its row from its first bar to its last, or to the end of its piece, so no other set goes
  in its gaps.
- All rows are the same height, which allows for the tallest name that's drawn.
- The columns and the band always fill the width. Rows may leave some of the height unused.
