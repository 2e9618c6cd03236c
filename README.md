# setbars
This package lays out a chart of overlapping sets, such as the answers to a survey or the features of
some products, for when there are too many sets to draw as circles. Each set is a horizontal bar, and
bars that overlap vertically have members in common.

    Tea                             Juice
    =============================== =======
                    Coffee
                    ===============
    [   Ann, Bo   ] [   Cy, Di    ] [ Ed  ]

You give it your sets, the size of each one's name and the room that you have. It returns positions,
and the drawing is up to you.

The items that are in exactly the same sets are called a *combination*, and each combination that's
shown is a *column*. A set whose columns aren't side by side is *broken* into several bars, so the
package orders the columns to need few bars. You can choose one set as the *focus*, which is never
broken. Sets that never meet can share a row. If there isn't room for every combination, the smallest
are *omitted*, and you're told which.

## Laying out a chart
To try it, make a project in an empty folder with `stet new . tool empty`. Add the package with
`stet add DIR charts/setbars`, where DIR is the path of this folder. Then put this program in
src/main.stet, and start it with `stet run`.

```stet
import charts/setbars { Name, NamedSet, Options }

fn drink(text: Str, people: [Text]) -> NamedSet<Text> {
  // Measure the name in your own font.
  NamedSet { name: Name { text, width: 8 * text.char_count(), height: 14 }, items: copy people }
}

fn main() {
  sets = [
    drink("Tea", ["Ann", "Bo", "Cy", "Di"]),
    drink("Coffee", ["Cy", "Di"]),
    drink("Juice", ["Ed"]),
  ]

  chart = setbars.layout(sets, width: 498, height: 200, options: Options { focus: 0 })
  for track in chart.tracks {
    Console.print("{track.label.text} at {track.label.x},{track.label.y}")
    for bar in track.bars { Console.print("  bar at {bar.x},{bar.y}, {bar.width} by {bar.height}") }
  }

  Console.print("{chart.shown_count()} shown, {chart.omitted_count()} omitted")
}
```

That prints:

    Tea at 0,0
      bar at 0,14, 398 by 16
    Coffee at 200,36
      bar at 200,50, 198 by 16
    Juice at 400,0
      bar at 400,14, 98 by 16
    5 shown, 0 omitted

Lengths are whole numbers, such as pixels, from the top left. A set is referred to by its position in
your list, so `focus: 0` means Tea. Items can be of any type that can be a Map's key and owns its
data, so use a Text and not a Str.

A *track* is all that's drawn for one set. Draw each track's label and bars, and tell your reader if
anything was omitted. With the option `show_rest`, a *band* at the right edge stands for the omitted
items, and each set that has some gets a *piece* of it.

A column's width follows its count of items, unless it had to be *widened* to be seen. A bar leaves
out its set's omitted items. So **once anything is omitted or widened, a longer bar needn't be a
larger set.** The chart's `set_counts` has the true sizes.

demo/main.stet draws Europe's clubs as an SVG picture, and is a good start for a renderer. Run it from
this folder:

    stet build demo/main.stet -o tmp/demo
    tmp/demo NATO > tmp/clubs.svg
    tmp/demo --max-columns 5 > tmp/few.svg

### If the chart doesn't fit
`layout` never cuts a name short, or drops a set to save a row. It fails instead, and says what size it
needs, so you can try again at that size and scroll.

- It fails with `:too_narrow(needed)` if the width can't hold a column, or the name of any set that has
  items. **A name that wouldn't be drawn can still refuse the chart.** If a set's name is 500 wide, a
  width of 400 is refused, even if all of that set's items would be omitted.
- It fails with `:too_short(needed)` if the height can't hold the rows. **The order of your list can
  decide how many rows there are, and so whether the chart fits.** With names that are 10 by 10, the
  sets {0, 2, 3}, {1, 2}, {1, 3} and {1} take three rows and fit in 398 by 60. With {1, 3} listed
  first, they take four rows and need a height of 74.

It also fails with `:no_such_focus` if the focus isn't one of the sets, and with `:too_wide` or
`:too_tall` if the chart would need a length of more than 2^56. A request with several faults is
refused for its focus first, then its width, then its height.

## What's proved
The compiler proves these rules for every call of `layout` that ends without a panic, with items that
are Ints or Texts. The [reference](#reference) explains each field and option that they name.

### Items and sets
- Each item is listed exactly once, in a column or an omitted combination, along with all the items
  that are in the same sets and no others. So the shown and omitted counts add up to the number of
  distinct items.
- A set's `set_counts` are of its items in the columns and in `omitted`, and add up to its distinct
  items.
- A set's bars cover a column exactly when that column's items belong to the set, and they start and
  end at the edges of columns.
- A set that has items in a column is drawn, and with `show_rest` so is every set that has items.
  `undrawn_sets` lists just the others.
- The focus is exactly one bar, unless it has no items. With `focus_first`, if any set is broken, that
  bar starts at the first column, where `x` is 0.
- Sets with the same `row` have no item in common, even an omitted one. One's label, bars and piece
  all end before any of the other's start.

### What's omitted
- If there are any items, some are shown.
- `omitted` is largest first. Its first combination would exceed `max_columns`, has fewer items than
  `min_count`, or wouldn't fit beside the columns and any band that would remain. What fits depends on
  `min_column_width`, `column_gap` and `keep_scale`.
- No omitted combination is larger than a column, with one exception: the focus's largest
  combination, when that's the focus's only column.
- There are at most `max_columns` columns. A column has at least `min_count` items, unless it's the
  chart's only column or the focus's only column.
- There's a band just when `show_rest` is on and something is omitted, and its count is the omitted
  count. A set has a piece just when `show_rest` is on and some of its items are omitted. The piece
  starts at the band's left edge, and its width is the set's share of the band's, rounded down but at
  least 1.
- Turning `focus_first` on or off gives columns with the same sets and items, in some order, and the
  same `omitted` and counts. That compares two charts that were both accepted, and one may need more
  height than the other.

### Positions
- The band and every column, bar, piece and label are inside the size that you gave. No label or piece
  overlaps a bar or another label or piece, and no set's bar overlaps another set's. A label has its
  name's text and size.
- The columns and then the band fill the width, `column_gap` apart, and none is narrower than
  `min_column_width`. One that's widened has just that width.
- Measured with one gap added, those that aren't widened are in proportion to their counts, within one
  unit. With `keep_scale`, every column and the band gets at least half of the width that its share of
  all the items calls for, rounded down. That scale is for the columns of one chart, and doesn't make
  a longer bar a larger set.
- A track's `row` decides the `y` of its bars, its piece and its label. Rows are `row_gap` apart, none
  is empty, and `height` is where the last one ends. Bars and pieces are as thick as the height and
  your limits allow.
- A label is over the start of its set's widest bar. With no bar, it starts where the piece does, or
  as much further left as keeps it in the chart. It ends at least `label_gap` before the next set in
  its row.

### Refusals
- `:no_such_focus` comes just when the focus isn't one of the sets.
- Otherwise, `:too_narrow` comes just when the width can't hold one column (two and a gap with
  `show_rest`) or the name of a set that has items. It asks for the least width that can. If that's
  over 2^56, which only happens with `show_rest`, the refusal is `:too_wide` instead.
- Any other request is accepted if there's height for each set to have a row to itself.
- After `:too_short(needed)`, the same request is accepted at every height from `needed` up, and
  refused at every height below. After `:too_tall`, no height is accepted.

## What's only tested
These are checked on examples and on random inputs, and aren't proved.

- There are few bars, and no set is broken if some order breaks none. `layout` is compared with a slow
  method for groups of up to 15 columns, and with larger inputs whose best order is known. The same is
  tested with `focus_first`. [How few bars?](#how-few-bars) says when the best order is missed.
- A focus that would be unbroken anyway costs no bars.
- With `focus_first` and no broken set, the focus is at the edge if it can be. The option changes
  nothing if it can't be, or if the focus is missing or empty.
- Few rows are used, so the height that's needed is small. The proofs would allow a row for each set.
- A label on a bar slides left no further than it must, and `is_widened` marks no column or band that's
  to scale.
- The band has no say in the order of the columns, and `show_rest` changes nothing if nothing is
  omitted.
- A column lists its items in the order in which they were first given.
- When only some combinations of one size are shown, they're a fair sample, which is the same however
  the sets and their items are ordered.
- Very many sets take only seconds, and a million items take a few hundred MB.
- `layout` ends, and doesn't panic. Indexes and arithmetic that aren't proved safe are checked at run
  time, as are the options' ranges.
- The package compiles once it's added to another project, and the example above prints what's shown.

## Reference
### The chart
| Field | What it holds |
|-|-|
| `columns` | Each column has its `sets`, `items`, `x` and `width`. Its `is_widened` is true if it would have been too small to see, so it's wider than its count calls for. |
| `tracks` | Each set that's drawn has a track, with its `row`, `label` and `bars`, and its `piece` if it has one. |
| `omitted` | These are the small combinations that didn't fit or broke a limit, with their `sets` and `items`. Tell your reader if there are any, as the smallest columns may then be just a sample of their size. |
| `band` | With `show_rest`, this has the band's `count`, `x`, `width` and `is_widened`. Otherwise, or if nothing is omitted, it's none. |
| `set_counts` | For every set, this says how many of its distinct items are `shown` and how many are `omitted`. |
| `undrawn_sets` | These sets have no track, because they're empty or, without `show_rest`, all of their items were omitted. |
| `row_count`, `height` | These say how much room was used. |

### The options
| Option | Default | What it does |
|-|-|-|
| `focus` | none | This set has to be one unbroken bar. |
| `focus_first` | false | The focus's columns go first, so that its bar starts at the left edge, unless that would break a set where none has to break. |
| `max_columns` | none | No more columns than this are shown. |
| `min_count` | 1 | A combination with fewer items than this is omitted, unless it's the first to be taken. |
| `show_rest` | false | A band stands for all that's omitted. |
| `keep_scale` | true | More small combinations are omitted, rather than leave a column less than half of its true share of the width. |
| `min_column_width` | 4 | No column is narrower than this. |
| `column_gap` | 2 | This much space is left between columns. |
| `min_bar_height` | 4 | No bar is thinner than this. |
| `max_bar_height` | 16 | Bars are as thick as the height allows, up to this. |
| `row_gap` | 6 | This much space is left between rows. |
| `label_gap` | 8 | At least this much space is left after a label in a shared row. |

`max_columns`, `min_count`, `min_column_width` and `min_bar_height` have to be at least 1, and
`max_bar_height` at least `min_bar_height`. Making other Options panics, so set both heights if your
least is over 16.

### A few columns, and the rest
A large survey has hundreds of small combinations. For a few readable columns with everyone else
accounted for, use `Options { max_columns: 8, show_rest: true }`.

    A
    ===============================             ::::::
                        B
                        ======================= :::
                                                C
                                                :::::::::::
    [        8        ] [    5    ] [    3    ] [ 4 more  ]

Combinations are taken largest first, except that the focus's largest goes ahead of the others. The
first is always shown, whatever its count. The taking stops at the first that wouldn't fit, would
exceed `max_columns` or has fewer items than `min_count`, and that one and all later ones are
omitted. Both limits work with or without `show_rest`.

Combinations of one size are taken by lot, which also settles a tie for the focus's largest. A
combination's lot is a hash of its sets' names, and the lowest goes first. So **if a size is in both
`columns` and `omitted`, what's shown of that size is only a sample,** and the sets' shares of it vary
by chance. Reordering your sets or their items gives the same sample, and renaming a set gives
another. Sets that have the same name are told apart by their order.

With `show_rest`, if anything is omitted:
- One `band` at the right edge stands for all the omitted items, which are still listed in `omitted`.
  It takes room as a last column with that many items would, so fewer columns may fit. It isn't one of
  the `columns`, doesn't count toward `max_columns` and has no say in their order.
- Each set with omitted items gets a `piece` in its row, from the band's left edge. Its width is the
  band's, times the set's share of the omitted items, rounded down but at least 1. **Draw pieces unlike
  bars,** since their overlap says nothing about shared members.
- A set whose items are all omitted is drawn too, with its label on its piece. Its `bars` are empty,
  so don't assume that a track has one.
- A set keeps its row from its first bar to the end of its piece. No two sets with pieces share a row,
  so the chart may need more height.

Whatever the data, `show_rest` needs a width of two of the narrowest columns and a gap.

### Starting the focus at the left edge
If you show the same sets several times, each with a different focus, it helps if the focus always
starts in the same place. `Options { focus: 1, focus_first: true }` puts the focus's columns before the
others. Here B is the focus:

    Without                             With `focus_first`

    A                                   B
    =======================             ===================
                B                               A
                ===================             =======================
    [    4    ] [    5    ] [  2  ]     [  2  ] [    5    ] [    4    ]

**Focus bars can't be compared by length once anything is omitted or widened.** A bar leaves out its
set's omitted items, and each chart has its own scale. Say that A has items 1 to 6, B has 7 to 15, C
has 7 to 9 and D has 10 to 12, at width 398 with `max_columns: 2`. As the focus, A gets a bar of 265
for its six items, and B gets a bar of 131 for its nine, since six of them are omitted. To let readers
compare sizes, print each set's `set_counts`.

The option follows these rules:
- Only the order of the columns is chosen differently. The same combinations are shown and omitted,
  and every count is the same.
- **The focus stays off the edge if some order of the shown columns breaks no set, but none of those
  starts with the focus,** as with the middle of a chain of three. The chart is then exactly as
  without the option. You can tell by the focus's track, where `bars[0].x` isn't 0.
- Otherwise the focus starts at the edge, and among the orders that start with it, one with few bars
  is chosen. If some set has to break anyway, even one that never meets the focus, that can be more
  bars than without the option.
- Widths, rows, labels and pieces follow the usual rules for that order. So the focus needn't be in
  the top row, and the chart may need more height. Any band stays at the right edge, with the focus's
  piece in it.
- With no focus, or one that has no items, the option changes nothing.

## Measurements
### How few bars?
Finding the fewest bars is as hard as the traveling salesman's problem. Columns are split into groups
with no set in common, and a group of up to 15, which covers any four sets, gets a best order. A larger
group is split again, into parts such that no set of one partly overlaps a set of another. Each
part gets an order that breaks no set if there is one, a best order if its sets make up to 15
combinations, and otherwise the best that a search finds.

Where `focus_first` moves the focus, all of that is among the orders that start with it. A part that
would have no broken set without the option still gets a best order, however large it is.

If a group that has the focus needs a search, it's also ordered as it would be with no focus, and the
better order is used. So a focus that would be unbroken anyway costs no bars, as long as the same
columns are shown and `focus_first` doesn't move it.

**The search can miss the best order, at worst by hundreds of bars.** It was tried on random charts of
300 to 6,000 sets, each built around a known order. A chart counts as a miss if it had more bars than
that order. Other inputs may do worse.

In these charts the items lie along a line or around a ring, and most sets are one stretch of it. A
stray set is one that isn't a single stretch.

| The sets | The focus | How many charts missed | The worst miss |
|-|-|-|-|
| Stretches of a line, and 1 or 20 stray sets | No focus | None of 3,100 | |
| | A focus | None | |
| | The focus first | None | |
| Stretches of a line with clumps of similar columns, and 1 or 10 stray sets | No focus | 7% | 25 extra bars |
| | A focus | 3% | 16 extra bars |
| | The focus first | 0.4% | 4 extra bars |
| Stretches of a ring | A focus over the best place to cut the ring | 21% | 26 extra bars |
| | The same focus, first | 4% | 16 extra bars |
| Stretches of a line | A focus that has a hole in it | 1% | 36 extra bars |
| | A focus that's two separate stretches | 55% | 298 extra bars |

The same input always gives the same chart. Rows are packed once the columns are in order, so another
order with as few bars might need fewer rows. So might another packing, if sets meet in omitted
combinations.

### Time and memory
These times are with no focus, on one core. A refusal as `:too_short` takes as long as the chart would.

| Input | Columns shown | Time |
|-|-|-|
| A survey of 10,000 people, with 12 answers | 150 | 20 ms |
| A survey of a million people, with 30 answers | 630 | 0.7 s |
| A survey of 100,000 people, with 40 answers | 8,500 | 2.5 s |
| A million items in 50,000 sets | 333 | 1 s |
| 100,000 sets, each with 15 of 150 items | 150 | 0.5 s |
| 20,000 sets, each with 180 of 600 items | 600 | 1 s |
| A chain of 15,000 sets | 30,000 | 0.8 s |
| A chain of 30,000 sets | 60,000 | 3 s |
| 20,000 sets, each with 10 of 4,000 items | 4,000 | 3.5 s |
| 20,000 sets, each with 10 of 5,000 items | 5,000 | 22 s |
| 8,500 sets that share one item, and each have another | 8,501 | 10 s |
| A ring of 5,000 sets | 10,000 | 9 s |
| A ring of 10,000 sets | 20,000 | 95 s |

- **Thousands of columns with thousands of sets are slow if some set has to break,** as in the last
  five rows. That time grows with the sets times the square of the columns, and jumps above 4,000
  columns. `max_columns` bounds it.
- Other work can grow with the square of the number of sets. A chart of 100,000 sets takes 3 to 7
  seconds if half of them meet the rest only in an omitted combination, or have every item.
- A focus can double the time, and nearly triple it with `focus_first`. Asking for that with a focus
  partway along the chain of 15,000 takes 3.3 s.

A caller with a million items, each in two or three of 50,000 sets, peaks at 300 to 370 MB at width
2,000, however many rows there are. Bars take memory too, even for a refusal, so 20,000 sets that
each have 600 of 2,000 items take 1 GB if all of those are shown.

## Finding your way in the code
`layout`, in setbars.stet, has the claims and then the steps. src/grouping.stet finds the combinations,
src/choice.stet decides which are shown, and src/order/order.stet decides what order they're drawn in.
src/columns.stet and src/tracks.stet then give them positions. The terms that the claims use are in
src/rules/, and the lemmas are in src/proofs/.

Tests make their sets with test/inputs.stet, and read their charts with tests/charts.tests.
tests/checks.tests checks the rules on a finished chart, with none of the package's code.
