# setbars
Lays out a chart of overlapping sets, for when there are too many for circles. Each set is a
horizontal bar, and bars that overlap vertically have members in common.

    Tea                             Juice
    =============================== =======
                    Coffee
                    ===============
    [   Ann, Bo   ] [   Cy, Di    ] [ Ed  ]

You give it sets of any items, their measured names and the available size. It groups items with the
same memberships into columns, orders the columns so that there are few bars, and lets sets that
never meet share a row. It returns positions, and the drawing is up to you.

## Using it
Add this folder to your project with `stet add DIR charts/setbars`.

```stet
import charts/setbars { Name, NamedSet, Options }

fn drink(text: Str, people: [Text]) -> NamedSet<Text> {
  // Measure the name in your own font.
  NamedSet { name: Name { text, width: 8 * text.char_count(), height: 14 }, items: copy people }
}

fn main() {
  sets = [
    drink("Tea", ["Ann", "Bo", "Cy", "Di"]),
    drink("Coffee", ["Cy", "Di"]),
    drink("Juice", ["Ed"]),
  ]

  chart = setbars.layout(sets, width: 498, height: 200, options: Options { focus: 0 })
  for track in chart.tracks {
    Console.print("{track.label.text} at {track.label.x},{track.label.y}")
    for bar in track.bars { Console.print("  bar at {bar.x},{bar.y}, {bar.width} by {bar.height}") }
  }

  Console.print("{chart.shown_count()} shown, {chart.omitted_count()} omitted")
}
```

That prints:

    Tea at 0,0
      bar at 0,14, 398 by 16
    Coffee at 200,36
      bar at 200,50, 198 by 16
    Juice at 400,0
      bar at 400,14, 98 by 16
    5 shown, 0 omitted

Lengths are whole numbers, such as pixels, from the top left. A set is referred to by its position in
your list. Items can be of any type that can be a Map's key and owns its data, so use a Text and not
a Str.

| The chart's | Holds |
|-|-|
| `columns` | Each column's `sets`, `items`, `x` and `width`. Widths follow counts, except where `is_widened` says that a column would have been too small to see. |
| `tracks` | Each drawn set's `row`, `label` and `bars`. |
| `omitted` | The small combinations that didn't fit, with their `sets` and `items`. Tell your reader if there are any. |
| `undrawn_sets` | The sets that have no bar, because they're empty or all of their items were omitted. |
| `row_count`, `height` | How much room was used. |

| Option | Default | Meaning |
|-|-|-|
| `focus` | none | The set that has to be one unbroken bar. |
| `keep_scale` | true | Omits more small combinations rather than leave a column less than half of its true share of the width. |
| `min_column_width`, `column_gap` | 4, 2 | The narrowest column, and the space between columns. |
| `min_bar_height`, `max_bar_height` | 4, 16 | Bars are as thick as the height allows, within these. |
| `row_gap`, `label_gap` | 6, 8 | The space between rows, and after a label in a shared row. |

`min_column_width` and `min_bar_height` have to be at least 1, and `max_bar_height` at least
`min_bar_height`. Making other Options panics, so set both if your least is over 16.

`layout` fails with `:too_narrow(needed)` if a column or a name can't fit, and with
`:too_short(needed)` if the rows can't, so you can try again at that size and scroll. It also refuses
a focus that isn't one of the sets, and a chart that would be more than 2^56 high.

demo/main.stet draws Europe's clubs as an SVG picture, and is a good start for a renderer:

    stet build demo/main.stet -o tmp/demo
    tmp/demo NATO > tmp/clubs.svg

## How few bars?
Finding the fewest is as hard as the traveling salesman's problem. Columns are split into groups with
no set in common, and a group of up to 15, which covers any four sets, gets a best order. A larger
group is split again, into parts such that no set of one partly overlaps a set of another. Each
part gets an order that breaks no set if there is one, a best order if its sets make up to 15
combinations, and otherwise the best that a search finds.

The same input always gives the same chart. Rows are packed afterward, so another order with as few
bars might need fewer rows. So might another packing, if sets meet in omitted combinations.

A survey of 10,000 people with 12 answers takes about 20 ms, and one of a million with 30 answers
takes under a second. Time grows with the square of the number of columns that are shown, and 8,500
of them take a few seconds. It also grows with the square of the number of sets that are drawn, and
100,000 rows take about five seconds, even if the answer is `:too_short`.

## What's proved
These hold for every call of `layout` that ends without a panic, with items that are Ints or Texts.

Items and sets:
- Each item is listed exactly once, in a column or an omitted combination, along with all the items
  that are in the same sets and no others. So the shown and omitted counts add up to the number of
  distinct items.
- A set's bars cover a column exactly when that column's items belong to the set, and they start and
  end at the edges of columns.
- A set that has items in a column is drawn, and `undrawn_sets` lists just the others.
- The focus is exactly one bar, unless it has no items.
- Sets with the same `row` have no item in common, even an omitted one. All of one's bars come before
  all of the other's, and so does its label.

What's omitted:
- If there are any items, some are shown. `omitted` is largest first, and its first wouldn't fit
  beside the columns, given `min_column_width`, `column_gap` and `keep_scale`.
- No omitted combination is larger than a column, with one exception: the focus's largest
  combination, when that's the focus's only column.

Positions:
- Every column, bar and label is inside the size that you gave. No label overlaps another label or a
  bar, and no set's bar overlaps another set's. A label has its name's text and size.
- The columns fill the width, `column_gap` apart, and none is narrower than `min_column_width`. One
  that's widened has just that width, and the others are to scale within one unit. With `keep_scale`,
  each has at least half of its true share, rounded down. Scale and share count a column with one gap.
- A track's `row` decides the `y` of its bars and its label. Rows are `row_gap` apart, none is empty,
  and `height` is where the last one ends. Bars are as thick as the height and your limits allow.
- A label is over the start of its set's widest bar, and ends at least `label_gap` before the next
  set in its row.

Refusals:
- `:no_such_focus` comes just when the focus isn't one of the sets. Otherwise `:too_narrow` comes just
  when the width can't hold one column or the name of a set that has items, and it asks for the least
  width that can.
- Any other request is accepted if there's height for each set to have a row to itself.
- After `:too_short(needed)`, the same request is accepted at every height from `needed` up, and
  refused at every height below. After `:too_tall`, no height is accepted.

## What's only tested
- How few bars there are, and that no set is broken if some order breaks none. `layout` is compared
  with a slow method for groups of up to 15 columns, and with larger inputs whose best order is known.
  The search can miss that order. On hard samples it does about once in twenty, by up to 22 bars.
- How few rows are used, and so how small the height that's needed is. The proofs would allow a row
  for each set.
- That a label slides left no further than it must, and that `is_widened` marks no column that's
  to scale.
- The order of the items in a column, and which of two combinations of one size is omitted first.
- That `layout` ends, and doesn't panic. Indexes and arithmetic that aren't proved safe are checked
  at run time, as are the options' ranges.
- That the package compiles once it's added to another project, and that the example above prints
  what's shown.
