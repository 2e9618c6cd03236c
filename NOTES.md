# Notes

## Open questions about the spec
None.

## Rules that must always hold
1. A set's bar covers a column exactly when that column's items belong to the set.
2. No item is lost or counted twice. Items with identical memberships are in one column, or are
   omitted together, and the shown and omitted counts add up to the number of distinct items, for the
   chart and for each set.
3. The focus is one unbroken bar, unless it's empty. A piece doesn't count as a bar.
4. If some order of the shown columns leaves every set unbroken, then no set is broken, whatever the
   options.
5. Sets that share a row have no item in common, even an omitted one, and never interleave, pieces
   included.
6. Everything is inside the size that I gave, with my gaps and within my limits on lengths, and no
   label, bar or piece is drawn over another.
7. Combinations are shown largest first, up to the first that would exceed the most columns, has fewer
   items than the least count, or wouldn't fit beside any band that would remain. Only the focus's
   largest may go ahead of a larger one, to give the focus its bar. The first is shown whatever its
   count.
8. With the rest shown, every set that has items is drawn, and it has a piece exactly when some of
   its items are omitted.
9. With the focus first, a focus that has items starts at the left edge, unless no set is broken and
   starting there would break one. That never changes what's shown, what's omitted or any count.
10. The same sets give the same bars, in whatever order each lists its items. When only some
    combinations of one size are shown, no set is favored for its place in my list.
11. A refusal asks for the least width or height that would do.

## Other rules
- The lots have no say in the order of the columns, or of `omitted`, where those of one size are
  listed by their sets.
- Columns are ordered for the least total of bars, even if one set takes most of the breaks.
- A label on a bar slides left to stay over its set's bars, and further to stay in the chart.
- All rows are the same height, which allows for the tallest name that's drawn.
