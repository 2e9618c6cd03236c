# setbars
Lays out a chart of overlapping sets, for when there are too many for circles. Each set is a
horizontal bar, and bars that overlap vertically have members in common.

    Tea                             Juice
    =============================== =======
                    Coffee
                    ===============
    [   Ann, Bo   ] [   Cy, Di    ] [ Ed  ]

You give it sets of any items, their measured names and the available size. It groups items with the
same memberships into columns, orders the columns so that there are few bars, and lets sets that
never meet share a row. It returns positions, and the drawing is up to you.

## Using it
Add this folder to your project with `stet add DIR charts/setbars`.

```stet
import charts/setbars { Name, NamedSet, Options }

fn drink(text: Str, people: [Text]) -> NamedSet<Text> {
  // Measure the name in your own font.
  NamedSet { name: Name { text, width: 8 * text.char_count(), height: 14 }, items: copy people }
}

fn main() {
  sets = [
    drink("Tea", ["Ann", "Bo", "Cy", "Di"]),
    drink("Coffee", ["Cy", "Di"]),
    drink("Juice", ["Ed"]),
  ]

  chart = setbars.layout(sets, width: 498, height: 200, options: Options { focus: 0 })
  for track in chart.tracks {
    Console.print("{track.label.text} at {track.label.x},{track.label.y}")
    for bar in track.bars { Console.print("  bar at {bar.x},{bar.y}, {bar.width} by {bar.height}") }
  }

  Console.print("{chart.shown_count()} shown, {chart.omitted_count()} omitted")
}
```

That prints:

    Tea at 0,0
      bar at 0,14, 398 by 16
    Coffee at 200,36
      bar at 200,50, 198 by 16
    Juice at 400,0
      bar at 400,14, 98 by 16
    5 shown, 0 omitted

Lengths are whole numbers, such as pixels, from the top left. A set is referred to by its position in
your list. Items can be of any type that can be a Map's key.

| The chart's | Holds |
|-|-|
| `columns` | Each column's `sets`, `items`, `x` and `width`. Widths follow counts, except where `is_widened` says that a column would have been too small to see. |
| `tracks` | Each drawn set's `row`, `label` and `bars`. |
| `omitted` | The small combinations that didn't fit, with their `sets` and `items`. Tell your reader if there are any. |
| `undrawn_sets` | The sets that have no bar, because they're empty or all of their items were omitted. |
| `row_count`, `height` | How much room was used. |

| Option | Default | Meaning |
|-|-|-|
| `focus` | none | The set that has to be one unbroken bar. |
| `keep_scale` | true | Omits more small combinations rather than leave a column less than half of its true share of the width. |
| `min_column_width`, `column_gap` | 4, 2 | The narrowest column, and the space between columns. |
| `min_bar_height`, `max_bar_height` | 4, 16 | Bars are as thick as the height allows, within these. |
| `row_gap`, `label_gap` | 6, 8 | The space between rows, and after a label in a shared row. |

`layout` fails with `:too_narrow(needed)` if a column or a name can't fit, and with
`:too_short(needed)` if the rows can't, so you can try again at that size and scroll. It also refuses
a focus that isn't one of the sets, and a chart that would be more than 2^56 high.

demo/main.stet draws Europe's clubs as an SVG picture, and is a good start for a renderer:

    stet build demo/main.stet -o tmp/demo
    tmp/demo NATO > tmp/clubs.svg

## How few bars?
Finding the fewest is as hard as the traveling salesman's problem. Columns are split into groups with
no set in common, and a group of up to 15, which covers any four sets, gets a best order. A larger
group gets an order that breaks no set if there is one, and otherwise the best that a search finds.
The same input always gives the same chart. Rows are packed afterward, so another order with as few
bars might need fewer rows.

A survey of 10,000 people with 12 answers takes about 20 ms, and one of a million with 30 answers
takes under a second. Time grows with the square of the number of columns that are shown, and 8,500
of them take between two and three seconds.

## What's proved
For every chart that `layout` returns, with items that are Ints or Texts:
- A set's bars cover a column exactly when that column's items belong to the set, and they start and
  end at the edges of columns. A set that has items in a column is always drawn.
- The shown and omitted counts add up to the number of distinct items.
- The focus is exactly one bar, unless it has no items.
- Sets with the same `row` have no item in common, even an omitted one. All of one's bars come before
  all of the other's, and so does its label.
- If there are any items, some are shown. No omitted combination is larger than a column that's
  shown, unless that column is one of the focus's.

## What's only tested
- How few bars there are. The exact method is compared with trying every order, and the other two
  with the exact method and with inputs whose best order is known.
- That everything stays inside the available size, that nothing is drawn on top of anything else, and
  all that's vertical.
- That widths follow counts, that no more is omitted than has to be, and how few rows are used.
- That `layout` fails only for the reasons above, and doesn't panic. Indexes and arithmetic that
  aren't proved safe are checked at run time, as are the options' ranges.
