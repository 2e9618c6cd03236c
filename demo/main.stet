// Draws which European countries are in which clubs, as an SVG picture on standard output.

import cli
import markup
import setbars { Band, Chart, Column, Name, NamedSet, Options, Track }

type ColumnCount = Int where 1 <= it <= 1 << 56

// Draws Europe's clubs as an SVG picture.
data Arguments {
  club: Text?,                // a club to keep unbroken
  max_columns: ColumnCount?,  // show at most this many columns, and a band for the rest
}

Arguments is cli.Cli { club as "CLUB", max_columns as "--max-columns N" }

const width = 720
const height = 400
const margin = 20

const colors: List<Text> = [
  "#4269d0", "#d99a06", "#e5533d", "#2a9d8f", "#3ca951", "#d9649b", "#8b5cd6", "#9c6b4e", "#5b7083",
]

fn clubs() -> List<NamedSet<Text>> {
  euro = "AT BE BG CY DE EE ES FI FR GR HR IE IT LT LU LV MT NL PT SI SK"
  both = "BE BG CZ DE DK EE ES FI FR GR HR HU IS IT LT LU LV NL NO PL PT RO SE SI SK"
  [
    club("European Union", "{euro} CZ DK HU PL RO SE"),
    club("Eurozone", euro),
    club("Schengen", "{both} AT CH LI MT"),
    club("NATO", "{both} AL GB ME MK TR"),
    club("EFTA", "CH IS LI NO"),
    club("Nordic Council", "DK FI IS NO SE"),
    club("Benelux", "BE LU NL"),
    club("Baltic", "EE LT LV"),
    club("Visegrad", "CZ HU PL SK"),
  ]
}

// The font is monospaced, so a name is easy to measure. With another font, ask your renderer.
fn club(text: Str, countries: Str) -> NamedSet<Text> {
  NamedSet {
    name: Name { text, width: 8 * text.char_count(), height: 17 },
    items: countries.words().map(country => Text(country)),
  }
}

fn draw_column(column: Column<Text>, chart_height: Int) -> Html {
  """
    <g><title>{column.items.join(" ")}</title>
    <rect x="{column.x}" width="{column.width}" height="{chart_height + 26}" fill="#f1f2f5"/>
    <text x="{column.x + column.width / 2}" y="{chart_height + 19}" text-anchor="middle" fill="#555">{column.items.size}</text></g>
    """
}

fn draw_band(band: Band, chart_height: Int) -> Html {
  """
    <g><title>the rest</title>
    <rect x="{band.x}" width="{band.width}" height="{chart_height + 26}" fill="none" stroke="#aaa" stroke-dasharray="3"/>
    <text x="{band.x + band.width / 2}" y="{chart_height + 19}" text-anchor="middle" fill="#555">+{band.count}</text></g>
    """
}

fn draw_bars(track: Track) -> Html {
  first = track.bars.first() else return ""
  last = track.bars[track.bars.size - 1]
  bars: List<Html> = track.bars.map(bar => {
    "<rect x='{bar.x}' y='{bar.y}' width='{bar.width}' height='{bar.height}' rx='3'/>"
  })

  // A thin line ties the bars of a broken set together.
  """
    <rect x="{first.x + 1}" y="{first.y + first.height / 2}" width="{last.x - first.x}" height="1"/>
    {bars}
    """
}

// A piece is pale and square, with a dashed edge, as its overlap with others means nothing.
fn draw_piece(track: Track, color: Str) -> Html {
  piece = track.piece else return ""
  """
    <rect x="{piece.x}" y="{piece.y}" width="{piece.width}" height="{piece.height}" fill-opacity="0.25" stroke="{color}" stroke-dasharray="2"/>
    """
}

fn draw_track(track: Track) -> Html {
  color = colors[track.set % colors.size]
  """
    <g fill="{color}">
    {draw_bars(track)}{draw_piece(track, color)}
    <text x="{track.label.x}" y="{track.label.y + 13}">{track.label.text}</text></g>
    """
}

fn draw(chart: Chart<Text>) -> Html {
  columns = chart.columns.map(column => draw_column(column, chart.height))
  band: Html = if chart.band is some(rest) { draw_band(rest, chart.height) } else { "" }
  tracks = chart.tracks.map(track => draw_track(track))
  caption = "{chart.shown_count()} countries shown, {chart.omitted_count()} omitted"
  """
    <svg xmlns="http://www.w3.org/2000/svg" width="{width + 2 * margin}" height="{chart.height + 50 + 2 * margin}" font-family="monospace" font-size="13">
    <rect width="100%" height="100%" fill="white"/>
    <g transform="translate({margin} {margin})">
    {columns}{band}
    {tracks}
    <text y="{chart.height + 48}" fill="#555">{caption}</text></g>
    </svg>
    """
}

fn main() -> u8 {
  arguments = cli.read<Arguments>("demo") catch e { return cli.report(e) }
  sets = clubs()
  var options = Options { max_columns: arguments.max_columns, show_rest: true }
  if arguments.club is some(wanted) {
    options.focus = sets.find_where(set => set.name.text == wanted) else {
      Log.line("there's no club called {wanted}")
      return 2
    }
  }

  Console.print(draw(setbars.layout(sets, width, height, options)).text())
  0
}
