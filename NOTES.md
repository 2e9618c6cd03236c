# Notes

## Open questions about the spec
- **May two sets share a row if their only common items were omitted?** We say no. They do meet, and
  a shared row would tell the reader that they don't.
- **What if the focus is an empty set?** It has no column to cover, so it gets no bar. This is the
  one exception to "always one unbroken bar".
- **What if the rows don't fit in the height?** The layout fails, and says how much height it needs.
  The spec only allows for omitting small combinations, so we don't drop a set to save a row.
- **When does a combination have to be omitted?** If we kept as many as could be squeezed in, a long
  tail would leave every column at the least width, and a thousand items would look like one. So a
  shown column also keeps half of its true share of the width. The caller can turn that off.
- **Should a name that won't be drawn have to fit?** Today the name of every set that has items must
  fit in the width, so one long name refuses the chart even if its set would be omitted. If only
  drawn names counted, a wider chart could be refused where a narrower one was accepted.
- **Should a chart with no items need any width?** Today it needs that of one column, so a width
  that's too small is refused before there's data. It could be accepted at any width instead.
- **Should rows count when columns are ordered?** Today only bars do. Sets of items {1,3}, {1,2},
  {2,3} and {3} take four rows, though an order with as few bars takes three, and `:too_short` asks
  for the height of four. Counting rows would take a second search.
- **Is it the total of bars that should be least?** We say yes, so one set may be in many pieces to
  spare the others. The alternative is to spread the breaks evenly, at the price of more of them.

## Rules that must always hold
1. A set's bar covers a column exactly when that column's items belong to the set.
2. No item is lost or counted twice: shown and omitted counts add up to the number of distinct items.
3. The focus is one unbroken bar.
4. Sets that share a row have no item in common, and never interleave.
5. Everything is inside the size that I gave, and no label runs into another label or a bar.
6. Nothing is omitted while something smaller is shown, except to give the focus its bar.
7. If some order of the shown columns leaves every set unbroken, then no set is broken.
8. Items with identical memberships are in one column, or are omitted together.
9. Nothing is omitted unless the largest omitted combination wouldn't fit.
10. The caller's gaps, and limits on columns and bars, are kept.
11. A refusal asks for the least width or height that would do.

## Other rules
- Among combinations of one size, the one whose sets come later in the caller's list is omitted first.
- The focus's largest combination is always shown. Its others can be omitted like any other.
- Names are never cut short.
- A request with several faults is refused for its focus first, then its width, then its height.
- A label sits on top of its set's widest bar, and slides left to stay over the set and in the chart.
- A broken set keeps its row from its first bar to its last, so no other set goes in its gaps.
- All rows are the same height, which allows for the tallest name that's drawn.
- Columns always fill the width. Rows may leave some of the height unused.
