# Reviews

## 2027-01-09, at 2863493

Tried, through a caller that isn't committed:
- 20,000 random requests, with odd options and lengths up to 2^56, half of them with `focus_first`. The
  15,000 charts were compared with a separate model for what's shown and omitted, ties, widths,
  `is_widened`, labels, the fewest rows if nothing is omitted, and the fewest bars for up to 13 columns.
  None differed, and nothing panicked.
- 1,000 nested or unbroken inputs of 16 to 18 columns, with no focus, a focus and the focus first. All
  got the fewest bars.
- Larger inputs built from a known order, rings, and all the combinations of up to ten sets (bug 1).
- Times for about 25 large shapes (bug 2). `focus_first` added about a quarter at most to the slow ones.
- The demo, with good and bad arguments.

I found no lost item, wrong count, wrong bar or overlap.

### Bugs
**1. Choosing a focus can break dozens of sets that needn't break.**
- Input: items 0 to 299, in 302 sets. Set 0 has items 0 to 112. For i from 1 to 300, set i has the
  `1 + i % 124` items that start at `i % 300`, less any over 299. Set 301 has items 1 and 45. Names are
  10 by 10, the size is 2,000 by 10,000, and the options are `Options { focus: 0 }`.
- Right answer: 303 bars, or close to it. The order 0 to 299 keeps the focus whole and breaks only set
  301. `layout` itself gives 303 bars in 64 rows with no focus, and also with `focus_first`, whose
  chart would do for this request. README.md says that on hard samples the search misses a known order
  "about once in twenty, by up to 22 bars".
- What it did: 359 bars, with 57 sets broken, in 120 rows.
- Random inputs like it do worse. Take 600 items in a line, a focus and 2,000 other sets that are each
  a stretch of the line (up to 300 and 100 items), and one stray set of two items. 10 of 40 missed the
  line's order, by 133 to 312 bars. With no focus, none did.

**2. Many sets take minutes, where README.md says seconds.**
- Input: 20,000 sets over 600 items, such as genes and the samples that they're found in. Set s, from 0,
  has each item i from 0 to 599 for which `(i*s + 7*i*i + 3*s*s) % 20011 % 10 < 3`. Names are 10 by
  10, the size is 4,000 by 2,000, and the options are the defaults.
- Right answer: `:too_short(399994)` within seconds. README.md gives about five seconds for 100,000
  rows, "even if the answer is `:too_short`", and a few seconds for 8,500 columns.
- What it did: gave that refusal after 84 s. Random memberships of 30% took 88 s.
- Others, each timed alone in a `stet build` program, with the default options:

  | Input | Width | Time |
  |-|-|-|
  | 100,000 sets, each a random 15 of 150 items (`:too_short` at height 1,000) | 1,000 | 152 s |
  | 8,500 sets, where set i has items 0 and i + 1 | 60,000 | 55 s |
  | 4,000 sets, where set i has items 0 to i | 60,000 | 31 s |
  | A chain of 15,000 sets, where set i has items 2i to 2i + 2 | 400,000 | 268 s |

  The chain takes 3 s with 4,250 sets, so it also grows faster than the square that README.md gives.

### For the owner to decide
These follow the written rules, but could hurt a user.
- **Once anything is omitted, focus bars can't be compared by length,** which is what `focus_first` is
  for. A bar leaves out its set's omitted items, and each chart has its own scale. Say A has items 1 to
  6, B has 7 to 15, C has 7 to 9 and D has 10 to 12, at width 398 with `max_columns: 2`. As the focus,
  A's 6 items get a bar of 265, and B's 9 get 131. It happens with no limit too: in a random survey of
  10,000 people and 12 answers at width 800, 1,210 people got 100, and 1,155 got 118.
- **A name that wouldn't be drawn can refuse the chart.** With sets {1, 2, 3} and {4}, the second's name
  500 wide, width 400 and `max_columns: 1`, the answer is `:too_narrow(500)`.
- **`focus_first` can break a set and refuse a height that does without it,** as NOTES.md's open
  question says. The chain {0, 1, 2}, {2, 3, 4}, {4, 5, 6} with the middle set as the focus and names 10
  by 10 fits in 398 by 34 with the option off, and is `:too_short(54)` with it on.

## 2027-01-09, at a8d8113

A second review of the same code, so the two bugs above are still there. Tried, through callers that
aren't committed:
- 2,500 random requests with `focus_first` off, against the package at 43d67ba, before the option.
  The bars, rows, labels and counts were the same, and so was the time. Shuffling and repeating each
  set's items changed nothing.
- Eleven types of item, including optionals, tuples, lists, records and variants, and no sets at all.
- 200 requests from a web page's test, against a native build, with widths up to 2^56 - 1. A checksum
  of their positions was the same. There's no browser here, so the page ran only in Stet's test tab.
- Inputs with many ties and a known best order: crossed single-choice questions, all the pairs or
  triples of some sets, and walks that swap one set at each step. With no focus, all but one got the
  fewest bars, and that one got 3,005 for 3,003.
- About 1,200 lines and rings with stray sets, holes or doubled stretches, most with no focus, a
  focus and the focus first (bug 2).
- Time and memory for trees, deep nests, sliding windows, hundreds of groups of 15 columns, and up to a
  million combinations (bug 1).
- `stet release`, in a clone, which passed.

I found no lost item, wrong count or wrong bar, and no panic in `layout`.

### Bugs
**1. One more set of two items takes the memory from 300 MB to 6 GB.**
- Input: 50,000 sets, such as pages and their visitors. Item i, from 0 to 999,999, is in the sets
  `i % 50000` and `(i + 1 + i / 50000) % 50000`. Items 1,000,000 and 1,000,001 are in all of them, as
  crawlers would be. One more set has just the items 1,000,002 and 1,000,003. Names are 10 by 10, the
  size is 2,000 by 2,000, and the options are the defaults.
- Right answer: `:too_short(999994)`, in a few hundred MB. Without the last set, the same refusal takes
  0.7 s and the caller peaks at 309 MB. README.md offers a million people and 100,000 rows, and warns
  of no such memory.
- What it did: gave that refusal after 6 to 10 s, and the caller peaked at over 6,100 MB. With 20,000 in
  place of 50,000 it took 2,575 MB, and with each item in three random sets of 50,000 it took 6,601 MB.
  This machine has that much memory, so I saw no crash.

**2. `focus_first` can also break about a hundred sets that needn't break.** This widens bug 1 of the
review above, whose input `focus_first` got right. So a fix for that one needs this input too.
- Input: items 0 to 299, in 602 sets. Set 0 has items 75 to 129. For i from 1 to 600, set i has the
  `1 + i % 109` items that start at `i % 300`, less any over 299. Set 601 has items 143 and 173. Names
  are 10 by 10, the size is 4,000 by 20,000, and the options are
  `Options { focus: 0, focus_first: true }`.
- Right answer: at most 691 bars, or close to that. Without set 601, `layout` gives 689 bars over the
  same 300 columns, and that set adds at most two to that order. README.md says that the search misses
  a known order "by up to 22 bars".
- What it did: 785 bars, with 183 sets broken where that order breaks at most 89.
- It's rare: 2 of 500 inputs like this missed, and 5 of 240 random lines, by up to 312 bars.

### For the owner to decide
These follow the written rules, but could hurt a user.
- **When tied combinations are omitted, the first sets in the list seem to hold everyone.** Take items 0
  to 1,023 and ten sets, where set i has the items whose bit i is 1, so each has 512 and they're
  independent. At width 798, the bars of sets 0, 1 and 2 add up to 798, 791 and 764, and each other
  set's to about 370. The chart says that all the other sets lie inside set 0. The 890 omitted items are
  reported, but not that what's shown is lopsided. A random survey of 1,000 people and 20 answers does
  the same: all 133 people that are shown at width 800 gave both of the first two answers.
- **The order of the caller's list can decide whether the chart fits.** Names are 10 by 10 here.
  - The sets {0, 2, 3}, {1, 2}, {1, 3} and {1} fit in 398 by 60. With {1, 3} listed first, they have as
    many bars but need a fourth row, and the answer is `:too_short(74)`. Of 400 random inputs of three
    to seven sets, 35 changed their rows with the list's order.
  - Omitted combinations make it worse. Give 20 sets 100 items each of their own, and for each i and j
    from 0 to 9 that differ, put one more item in sets 2i and 2j + 1. At width 800 with `min_count: 2`
    they take 10 rows, and with the even sets listed first they take 2.
- **A plausible option ends the caller's program.** `min_count: 0` (for no least count),
  `max_bar_height: 3` and `min_bar_height: 20` each panic when they come from input, with only "The
  value doesn't meet its type's `where` clause." README.md warns of this, but a bad focus or width is a
  failure that can be caught.
