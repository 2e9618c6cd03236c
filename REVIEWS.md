# Reviews

## 2027-01-09, at 2863493

Tried, through a caller that isn't committed:
- 20,000 random requests, with odd options and lengths up to 2^56, half of them with `focus_first`. The
  15,000 charts were compared with a separate model for what's shown and omitted, ties, widths,
  `is_widened`, labels, the fewest rows if nothing is omitted, and the fewest bars for up to 13 columns.
  None differed, and nothing panicked.
- 1,000 nested or unbroken inputs of 16 to 18 columns, with no focus, a focus and the focus first. All
  got the fewest bars.
- Larger inputs built from a known order, rings, and all the combinations of up to ten sets (bug 1).
- Times for about 25 large shapes (bug 2). `focus_first` added about a quarter at most to the slow ones.
- The demo, with good and bad arguments.

I found no lost item, wrong count, wrong bar or overlap.

### Bugs
**1. Choosing a focus can break dozens of sets that needn't break.**
- Input: items 0 to 299, in 302 sets. Set 0 has items 0 to 112. For i from 1 to 300, set i has the
  `1 + i % 124` items that start at `i % 300`, less any over 299. Set 301 has items 1 and 45. Names are
  10 by 10, the size is 2,000 by 10,000, and the options are `Options { focus: 0 }`.
- Right answer: 303 bars, or close to it. The order 0 to 299 keeps the focus whole and breaks only set
  301. `layout` itself gives 303 bars in 64 rows with no focus, and also with `focus_first`, whose
  chart would do for this request. README.md says that on hard samples the search misses a known order
  "about once in twenty, by up to 22 bars".
- What it did: 359 bars, with 57 sets broken, in 120 rows.
- Random inputs like it do worse. Take 600 items in a line, a focus and 2,000 other sets that are each
  a stretch of the line (up to 300 and 100 items), and one stray set of two items. 10 of 40 missed the
  line's order, by 133 to 312 bars. With no focus, none did.

**2. Many sets take minutes, where README.md says seconds.**
- Input: 20,000 sets over 600 items, such as genes and the samples that they're found in. Set s, from 0,
  has each item i from 0 to 599 for which `(i*s + 7*i*i + 3*s*s) % 20011 % 10 < 3`. Names are 10 by
  10, the size is 4,000 by 2,000, and the options are the defaults.
- Right answer: `:too_short(399994)` within seconds. README.md gives about five seconds for 100,000
  rows, "even if the answer is `:too_short`", and a few seconds for 8,500 columns.
- What it did: gave that refusal after 84 s. Random memberships of 30% took 88 s.
- Others, each timed alone in a `stet build` program, with the default options:

  | Input | Width | Time |
  |-|-|-|
  | 100,000 sets, each a random 15 of 150 items (`:too_short` at height 1,000) | 1,000 | 152 s |
  | 8,500 sets, where set i has items 0 and i + 1 | 60,000 | 55 s |
  | 4,000 sets, where set i has items 0 to i | 60,000 | 31 s |
  | A chain of 15,000 sets, where set i has items 2i to 2i + 2 | 400,000 | 268 s |

  The chain takes 3 s with 4,250 sets, so it also grows faster than the square that README.md gives.

### For the owner to decide
These follow the written rules, but could hurt a user.
- **Once anything is omitted, focus bars can't be compared by length,** which is what `focus_first` is
  for. A bar leaves out its set's omitted items, and each chart has its own scale. Say A has items 1 to
  6, B has 7 to 15, C has 7 to 9 and D has 10 to 12, at width 398 with `max_columns: 2`. As the focus,
  A's 6 items get a bar of 265, and B's 9 get 131. It happens with no limit too: in a random survey of
  10,000 people and 12 answers at width 800, 1,210 people got 100, and 1,155 got 118.
- **A name that wouldn't be drawn can refuse the chart.** With sets {1, 2, 3} and {4}, the second's name
  500 wide, width 400 and `max_columns: 1`, the answer is `:too_narrow(500)`.
- **`focus_first` can break a set and refuse a height that does without it,** as NOTES.md's open
  question says. The chain {0, 1, 2}, {2, 3, 4}, {4, 5, 6} with the middle set as the focus and names 10
  by 10 fits in 398 by 34 with the option off, and is `:too_short(54)` with it on.
