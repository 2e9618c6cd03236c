// Draws which European countries are in which clubs, as an SVG picture on standard output.
// It takes the name of a club to keep unbroken, if you like.

import markup
import setbars { Chart, Column, Name, NamedSet, Options, Track }

const width = 720
const height = 400
const margin = 20

const colors: List<Text> = [
  "#4269d0", "#d99a06", "#e5533d", "#2a9d8f", "#3ca951", "#d9649b", "#8b5cd6", "#9c6b4e", "#5b7083",
]

fn clubs() -> List<NamedSet<Text>> {
  euro = "AT BE BG CY DE EE ES FI FR GR HR IE IT LT LU LV MT NL PT SI SK"
  both = "BE BG CZ DE DK EE ES FI FR GR HR HU IS IT LT LU LV NL NO PL PT RO SE SI SK"
  [
    club("European Union", "{euro} CZ DK HU PL RO SE"),
    club("Eurozone", euro),
    club("Schengen", "{both} AT CH LI MT"),
    club("NATO", "{both} AL GB ME MK TR"),
    club("EFTA", "CH IS LI NO"),
    club("Nordic Council", "DK FI IS NO SE"),
    club("Benelux", "BE LU NL"),
    club("Baltic", "EE LT LV"),
    club("Visegrad", "CZ HU PL SK"),
  ]
}

// The font is monospaced, so a name is easy to measure. With another font, ask your renderer.
fn club(text: Str, countries: Str) -> NamedSet<Text> {
  NamedSet {
    name: Name { text, width: 8 * text.char_count(), height: 17 },
    items: countries.words().map(country => Text(country)),
  }
}

fn draw_column(column: Column<Text>, chart_height: Int) -> Html {
  """
    <g><title>{column.items.join(" ")}</title>
    <rect x="{column.x}" width="{column.width}" height="{chart_height + 26}" fill="#f1f2f5"/>
    <text x="{column.x + column.width / 2}" y="{chart_height + 19}" text-anchor="middle" fill="#555">{column.items.size}</text></g>
    """
}

fn draw_track(track: Track) -> Html {
  first = track.bars[0]
  last = track.bars[track.bars.size - 1]
  bars: List<Html> = track.bars.map(bar => {
    "<rect x='{bar.x}' y='{bar.y}' width='{bar.width}' height='{bar.height}' rx='3'/>"
  })

  // A thin line ties the pieces of a broken set together.
  """
    <g fill="{colors[track.set % colors.size]}">
    <rect x="{first.x + 1}" y="{first.y + first.height / 2}" width="{last.x - first.x}" height="1"/>
    {bars}
    <text x="{track.label.x}" y="{track.label.y + 13}">{track.label.text}</text></g>
    """
}

fn draw(chart: Chart<Text>) -> Html {
  columns = chart.columns.map(column => draw_column(column, chart.height))
  tracks = chart.tracks.map(track => draw_track(track))
  caption = "{chart.shown_count()} countries shown, {chart.omitted_count()} omitted"
  """
    <svg xmlns="http://www.w3.org/2000/svg" width="{width + 2 * margin}" height="{chart.height + 50 + 2 * margin}" font-family="monospace" font-size="13">
    <rect width="100%" height="100%" fill="white"/>
    <g transform="translate({margin} {margin})">
    {columns}
    {tracks}
    <text y="{chart.height + 48}" fill="#555">{caption}</text></g>
    </svg>
    """
}

fn main() -> u8 {
  sets = clubs()
  var options = Options {}
  if Env.args().first() is some(wanted) {
    options.focus = sets.find_where(set => set.name.text == wanted) else {
      Log.line("there's no club called {wanted}")
      return 2
    }
  }

  Console.print(draw(setbars.layout(sets, width, height, options)).text())
  0
}
