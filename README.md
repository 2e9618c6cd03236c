# setbars
Lays out a chart of overlapping sets, for when there are too many for circles. Each set is a
horizontal bar, and bars that overlap vertically have members in common.

    Tea                             Juice
    =============================== =======
                    Coffee
                    ===============
    [   Ann, Bo   ] [   Cy, Di    ] [ Ed  ]

You give it sets of any items, their measured names and the available size. It groups items with the
same memberships into columns, orders the columns so that there are few bars, and lets sets that
never meet share a row. It returns positions, and the drawing is up to you.

## Using it
Add this folder to your project with `stet add DIR charts/setbars`.

```stet
import charts/setbars { Name, NamedSet, Options }

fn drink(text: Str, people: [Text]) -> NamedSet<Text> {
  // Measure the name in your own font.
  NamedSet { name: Name { text, width: 8 * text.char_count(), height: 14 }, items: copy people }
}

fn main() {
  sets = [
    drink("Tea", ["Ann", "Bo", "Cy", "Di"]),
    drink("Coffee", ["Cy", "Di"]),
    drink("Juice", ["Ed"]),
  ]

  chart = setbars.layout(sets, width: 498, height: 200, options: Options { focus: 0 })
  for track in chart.tracks {
    Console.print("{track.label.text} at {track.label.x},{track.label.y}")
    for bar in track.bars { Console.print("  bar at {bar.x},{bar.y}, {bar.width} by {bar.height}") }
  }

  Console.print("{chart.shown_count()} shown, {chart.omitted_count()} omitted")
}
```

That prints:

    Tea at 0,0
      bar at 0,14, 398 by 16
    Coffee at 200,36
      bar at 200,50, 198 by 16
    Juice at 400,0
      bar at 400,14, 98 by 16
    5 shown, 0 omitted

Lengths are whole numbers, such as pixels, from the top left. A set is referred to by its position in
your list. Items can be of any type that can be a Map's key and owns its data, so use a Text and not
a Str.

| The chart's | Holds |
|-|-|
| `columns` | Each column's `sets`, `items`, `x` and `width`. Widths follow counts, except where `is_widened` says that a column would have been too small to see. |
| `tracks` | Each drawn set's `row`, `label` and `bars`, and its `piece` if it has one. |
| `omitted` | The small combinations that didn't fit or broke a limit, with their `sets` and `items`. Tell your reader if there are any, as the smallest columns may then be just a sample of their size. |
| `band` | With `show_rest`, the `count`, `x`, `width` and `is_widened` of the band for what's omitted. Otherwise, or if nothing is omitted, it's none. |
| `set_counts` | For every set, how many of its distinct items are `shown` and how many are `omitted`. |
| `undrawn_sets` | The sets that have no track, because they're empty or, without `show_rest`, all of their items were omitted. |
| `row_count`, `height` | How much room was used. |

| Option | Default | Meaning |
|-|-|-|
| `focus` | none | The set that has to be one unbroken bar. |
| `focus_first` | false | Puts the focus's columns first, so that its bar starts at the left edge, unless that would break a set where none has to break. |
| `max_columns` | none | The most columns to show. |
| `min_count` | 1 | The fewest items that a column may have. |
| `show_rest` | false | Adds a band that stands for all that's omitted. |
| `keep_scale` | true | Omits more small combinations rather than leave a column less than half of its true share of the width. |
| `min_column_width`, `column_gap` | 4, 2 | The narrowest column, and the space between columns. |
| `min_bar_height`, `max_bar_height` | 4, 16 | Bars are as thick as the height allows, within these. |
| `row_gap`, `label_gap` | 6, 8 | The space between rows, and after a label in a shared row. |

`max_columns`, `min_count`, `min_column_width` and `min_bar_height` have to be at least 1, and
`max_bar_height` at least `min_bar_height`. Making other Options panics, so set both heights if your
least is over 16.

`layout` fails with `:too_narrow(needed)` if a column or a name can't fit, and with
`:too_short(needed)` if the rows can't, so you can try again at that size and scroll. It also refuses
a focus that isn't one of the sets, and a chart that would be more than 2^56 high (`:too_tall`) or
wide (`:too_wide`).

demo/main.stet draws Europe's clubs as an SVG picture, and is a good start for a renderer:

    stet build demo/main.stet -o tmp/demo
    tmp/demo NATO > tmp/clubs.svg
    tmp/demo --max-columns 5 > tmp/few.svg

## A few columns, and the rest
A large survey has hundreds of small combinations. For a few readable columns with everyone else
accounted for, use `Options { max_columns: 8, show_rest: true }`.

    A
    ===============================             ::::::
                        B
                        ======================= :::
                                                C
                                                :::::::::::
    [        8        ] [    5    ] [    3    ] [ 4 more  ]

Combinations are taken largest first, except that the focus's largest goes ahead of the others. The
first is always shown, whatever its count. The taking stops at the first that wouldn't fit, would
exceed `max_columns` or has fewer items than `min_count`, and that one and all later ones are
omitted. Both limits work with or without `show_rest`.

Combinations of one size are taken by lot, which also settles a tie for the focus's largest. A
combination's lot is a hash of its sets' names, and the lowest goes first. So **if a size is in both
`columns` and `omitted`, what's shown of that size is only a sample,** and the sets' shares of it vary
by chance. Reordering your sets or their items gives the same sample, and renaming a set gives
another. Sets that have the same name are told apart by their order.

With `show_rest`, if anything is omitted:
- One `band` at the right edge stands for all the omitted items, which are still listed in `omitted`.
  It takes room as a last column with that many items would, so fewer columns may fit. It isn't one of
  the `columns`, doesn't count toward `max_columns` and has no say in their order.
- Each set with omitted items gets a `piece` in its row, from the band's left edge. Its width is the
  band's, times the set's share of the omitted items, rounded down but at least 1. **Draw pieces unlike
  bars,** since their overlap says nothing about shared members.
- A set whose items are all omitted is drawn too, with its label on its piece. Its `bars` are empty,
  so don't assume that a track has one.
- A set keeps its row from its first bar to the end of its piece. No two sets with pieces share a row,
  so the chart may need more height.

Whatever the data, `show_rest` needs a width of two of the narrowest columns and a gap.

## Starting the focus at the left edge
If you show the same sets several times, each with a different focus, readers will compare the focus
bars by length. `Options { focus: 1, focus_first: true }` makes that easy, by putting the focus's
columns before the others. With B as the focus:

    Without                             With `focus_first`

    A                                   B
    =======================             ===================
                B                               A
                ===================             =======================
    [    4    ] [    5    ] [  2  ]     [  2  ] [    5    ] [    4    ]

- Only the order of the columns is chosen differently. The same combinations are shown and omitted,
  and every count is the same.
- **The focus stays off the edge if some order of the shown columns breaks no set, but none of those
  starts with the focus,** as with the middle of a chain of three. The chart is then exactly as
  without the option. You can tell by the focus's track, where `bars[0].x` isn't 0.
- Otherwise the focus starts at the edge, and among the orders that start with it, one with few bars
  is chosen. If some set has to break anyway, even one that never meets the focus, that can be more
  bars than without the option.
- Widths, rows, labels and pieces follow the usual rules for that order. So the focus needn't be in
  the top row, and the chart may need more height. Any band stays at the right edge, with the focus's
  piece in it.
- With no focus, or one that has no items, the option changes nothing.

## How few bars?
Finding the fewest is as hard as the traveling salesman's problem. Columns are split into groups with
no set in common, and a group of up to 15, which covers any four sets, gets a best order. A larger
group is split again, into parts such that no set of one partly overlaps a set of another. Each
part gets an order that breaks no set if there is one, a best order if its sets make up to 15
combinations, and otherwise the best that a search finds.

Where `focus_first` moves the focus, all of that is among the orders that start with it. A part that
would have no broken set without the option still gets a best order, however large it is.

If a group that has the focus needs a search, it's also ordered as it would be with no focus, and the
better order is used. So a focus that would be unbroken anyway costs no bars, as long as the same
columns are shown and `focus_first` doesn't move it.

**The search can miss the best order, at worst by hundreds of bars.** These are random samples of 300
to 6,000 sets, built around an order that's known. They give how often the chart had more bars than
that order, and the largest miss. Other inputs may do worse.

| The sets | No focus | A focus | The focus first |
|-|-|-|-|
| Stretches of a line, and 1 or 20 stray sets | None of 3,100 | None | None |
| The same with clumps of similar columns, and 1 or 10 strays | 7%, by 25 | 3%, by 16 | 0.4%, by 4 |
| Arcs of a ring, with the focus over the best place to cut it | | 21%, by 26 | 4%, by 16 |
| A line, with a focus that has a hole in it | | 1%, by 36 | |
| A line, with a focus that's two separate stretches | | 55%, by 298 | |

The same input always gives the same chart. Rows are packed afterward, so another order with as few
bars might need fewer rows. So might another packing, if sets meet in omitted combinations.

## Time and memory
These are with no focus, on one core. A refusal as `:too_short` takes as long as the chart would.

| Input | Columns shown | Time |
|-|-|-|
| A survey of 10,000 people, with 12 answers | 150 | 20 ms |
| A survey of a million people, with 30 answers | 630 | 0.7 s |
| A survey of 100,000 people, with 40 answers | 8,500 | 2.5 s |
| A million items in 50,000 sets | 333 | 1 s |
| 100,000 sets, each with 15 of 150 items | 150 | 0.5 s |
| 20,000 sets, each with 180 of 600 items | 600 | 1 s |
| A chain of 15,000 sets, or 30,000 | 30,000, or 60,000 | 0.8 s, or 3 s |
| 20,000 sets, each with 10 of 4,000 items, or of 5,000 | 4,000, or 5,000 | 3.5 s, or 22 s |
| 8,500 sets that share one item, and each have another | 8,501 | 10 s |
| A ring of 5,000 sets, or 10,000 | 10,000, or 20,000 | 9 s, or 95 s |

- **Thousands of columns with thousands of sets are slow if some set has to break,** as in the last
  three rows. That time grows with the sets times the square of the columns, and jumps above 4,000
  columns. `max_columns` bounds it.
- Other work can grow with the square of the number of sets. 100,000 take 3 to 7 seconds if half of
  them meet the rest only in an omitted combination, or have every item.
- A focus can double the time, and nearly triple it with `focus_first`. Asking for that with a focus
  partway along the chain of 15,000 takes 3.3 s.

A caller with a million items, each in two or three of 50,000 sets, peaks at 300 to 370 MB at width
2,000, however many rows there are. Bars take memory too, even for a refusal, so 20,000 sets that
each have 600 of 2,000 items take 1 GB if all of those are shown.

## What's proved
These hold for every call of `layout` that ends without a panic, with items that are Ints or Texts.

Items and sets:
- Each item is listed exactly once, in a column or an omitted combination, along with all the items
  that are in the same sets and no others. So the shown and omitted counts add up to the number of
  distinct items.
- A set's `set_counts` are of its items in the columns and in `omitted`, and add up to its distinct
  items.
- A set's bars cover a column exactly when that column's items belong to the set, and they start and
  end at the edges of columns.
- A set that has items in a column is drawn, and with `show_rest` so is every set that has items.
  `undrawn_sets` lists just the others.
- The focus is exactly one bar, unless it has no items. With `focus_first`, if any set is broken, that
  bar starts at the first column, where `x` is 0.
- Sets with the same `row` have no item in common, even an omitted one. One's label, bars and piece
  all end before any of the other's start.

What's omitted:
- If there are any items, some are shown.
- `omitted` is largest first. Its first combination would exceed `max_columns`, has fewer items than
  `min_count`, or wouldn't fit beside the columns and any band that would remain. What fits depends on
  `min_column_width`, `column_gap` and `keep_scale`.
- No omitted combination is larger than a column, with one exception: the focus's largest
  combination, when that's the focus's only column.
- There are at most `max_columns` columns. A column has at least `min_count` items, unless it's the
  chart's only column or the focus's only column.
- There's a band just when `show_rest` is on and something is omitted, and its count is the omitted
  count. A set has a piece just when `show_rest` is on and some of its items are omitted. The piece
  starts at the band's left edge, and has the width that's given above.
- Turning `focus_first` on or off gives columns with the same sets and items, in some order, and the
  same `omitted` and counts. That compares two charts that were both accepted, and one may need more
  height than the other.

Positions:
- The band and every column, bar, piece and label are inside the size that you gave. No label or piece
  overlaps a bar or another label or piece, and no set's bar overlaps another set's. A label has its
  name's text and size.
- The columns and then the band fill the width, `column_gap` apart, and none is narrower than
  `min_column_width`. One that's widened has just that width.
- Measured with one gap added, those that aren't widened are in proportion to their counts, within one
  unit. With `keep_scale`, every column and the band gets at least half of the width that its share of
  all the items calls for, rounded down.
- That scale holds for the columns of one chart. **A longer bar needn't be a larger set,** in one
  chart or across several, if anything is omitted or widened. `set_counts` has the true sizes.
- A track's `row` decides the `y` of its bars, its piece and its label. Rows are `row_gap` apart, none
  is empty, and `height` is where the last one ends. Bars and pieces are as thick as the height and
  your limits allow.
- A label is over the start of its set's widest bar. With no bar, it starts where the piece does, or
  as much further left as keeps it in the chart. It ends at least `label_gap` before the next set in
  its row.

Refusals:
- `:no_such_focus` comes just when the focus isn't one of the sets.
- Otherwise, `:too_narrow` comes just when the width can't hold one column (two and a gap with
  `show_rest`) or the name of a set that has items. It asks for the least width that can. If that's
  over 2^56, which only happens with `show_rest`, the refusal is `:too_wide` instead.
- Any other request is accepted if there's height for each set to have a row to itself.
- After `:too_short(needed)`, the same request is accepted at every height from `needed` up, and
  refused at every height below. After `:too_tall`, no height is accepted.

## What's only tested
- How few bars there are, and that no set is broken if some order breaks none. `layout` is compared
  with a slow method for groups of up to 15 columns, and with larger inputs whose best order is known.
  The same is tested with `focus_first`, and so is that a focus that's unbroken anyway costs no bars.
- The time that many sets take, and the memory for a million items.
- That with `focus_first` and no broken set, the focus is at the edge if it can be. That the option
  changes nothing if it can't be, or is missing or empty.
- How few rows are used, and so how small the height that's needed is. The proofs would allow a row
  for each set.
- That a label on a bar slides left no further than it must, and that `is_widened` marks no column or
  band that's to scale.
- That the band has no say in the order of the columns, and that `show_rest` changes nothing if nothing
  is omitted.
- The order of the items in a column.
- That a sample of one size is fair, and is the same however the sets and their items are ordered.
- That `layout` ends, and doesn't panic. Indexes and arithmetic that aren't proved safe are checked
  at run time, as are the options' ranges.
- That the package compiles once it's added to another project, and that the example above prints
  what's shown.
