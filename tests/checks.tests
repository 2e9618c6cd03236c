// The rules of NOTES.md, checked the slow way on a finished chart. This only looks at the caller's
// own sets and at what would be drawn, and calls none of the package's code.

import setbars { Band, Chart, NamedSet, Options, Track }
import ./fewest { can_be_unbroken, fewest_bars }

pub data Request { sets: List<NamedSet<Int>>, width: Size, height: Size, options: Options }

pub fn check_rules(request: Request, chart: Chart<Int>) {
  check_bars_cover_members(request, chart)
  check_each_item_counts_once(request, chart)
  check_set_counts(request, chart)
  check_focus_is_one_bar(request, chart)
  check_shared_rows(request, chart)
  check_everything_fits(request, chart)
  check_omissions_are_small(request, chart)
  check_limits_are_kept(request, chart)
  check_omissions_are_needed(request, chart)
  check_band_is_the_rest(request, chart)
  check_pieces(request, chart)
  check_widths_follow_counts(request, chart)
  check_row_spacing(request, chart)
  check_label_gaps(request, chart)
  check_rows_are_few(request, chart)
  check_bars_are_few(request, chart)
  check_labels_sit_on_widest_bars(request, chart)
  check_lists_are_in_order(request, chart)
}

fn check_bars_cover_members(request: Request, chart: Chart<Int>) {
  for number, set in request.sets {
    bars = chart.tracks.filter(track => track.set == number).flat_map(track => track.bars)
    expect chart.undrawn_sets.has(number)
      == if request.options.show_rest { set.items.is_empty() } else { bars.is_empty() }
    for at, column in chart.columns {
      right = column.x + column.width
      covering = bars.count(bar => bar.x <= column.x and right <= bar.x + bar.width)
      expect covering == bars.count(bar => bar.x < right and column.x < bar.x + bar.width)
      expect covering == bars.count(bar => bar.first_column <= at <= bar.last_column)
      expect covering == Int(column.sets.has(number))
      for item in column.items { expect covering == Int(set.items.has(item)) }
    }

    for at in 1..bars.size { expect bars[at].first_column > bars[at - 1].last_column + 1 }
  }
}

fn check_each_item_counts_once(request: Request, chart: Chart<Int>) {
  distinct = Set.of(request.sets.flat_map(set => set.items)).keys().sorted()
  listed = chart.columns.flat_map(each => each.items) + chart.omitted.flat_map(each => each.items)
  expect listed.sorted() == distinct
  expect chart.shown_count() + chart.omitted_count() == distinct.size

  memberships = chart.columns.map(each => each.sets) + chart.omitted.map(each => each.sets)
  expect Set.of(memberships).size == memberships.size
  expect memberships.all(sets => sets.is_sorted() and Set.of(sets).size == sets.size)
}

fn check_set_counts(request: Request, chart: Chart<Int>) {
  expect chart.set_counts.size == request.sets.size
  omitted = Set.of(chart.omitted.flat_map(each => each.items))
  for number, set in request.sets {
    items = Set.of(set.items)
    expect chart.set_counts[number].shown == items.count(item => not omitted.has(item))
    expect chart.set_counts[number].omitted == items.count(item => omitted.has(item))
  }
}

fn check_focus_is_one_bar(request: Request, chart: Chart<Int>) {
  focus = request.options.focus else return
  bars = chart.tracks.filter(track => track.set == focus).flat_map(track => track.bars)
  expect bars.size == Int(not request.sets[focus].items.is_empty())
  if not request.options.focus_first or bars.all(bar => bar.x == 0) { return }

  // It's only off the edge to keep every set unbroken. focus.tests has the larger charts.
  expect chart.tracks.all(track => track.bars.size <= 1)
  if chart.columns.size <= 10 {
    expect not can_be_unbroken(chart.columns.map(column => column.sets), focus)
  }
}

fn check_shared_rows(request: Request, chart: Chart<Int>) {
  expect Set.of(chart.tracks.map(track => track.row)).keys().sorted()
    == List.filled_by(chart.row_count, row => row)

  for at, a in chart.tracks {
    for b in chart.tracks[..at] {
      expect (a.row == b.row) == (marks(a)[0].y == marks(b)[0].y)
      if a.row != b.row { continue }
      expect not request.sets[a.set].items.any(item => request.sets[b.set].items.has(item))
      expect is_left_of(a, b) or is_left_of(b, a)
    }
  }
}

fn is_left_of(a: Track, b: Track) -> Bool {
  boxes(a).all(left => boxes(b).all(right => left.x + left.width <= right.x))
}

data Rectangle { x: Int, y: Int, width: Int, height: Int }

// A track's bars, and then its piece.
fn marks(track: Track) -> List<Rectangle> {
  var all =
    track.bars.map(bar => Rectangle { x: bar.x, y: bar.y, width: bar.width, height: bar.height })
  if track.piece is some(piece) {
    all.push(Rectangle { x: piece.x, y: piece.y, width: piece.width, height: piece.height })
  }

  all
}

fn boxes(track: Track) -> List<Rectangle> {
  label = track.label
  marks(track) + [Rectangle { x: label.x, y: label.y, width: label.width, height: label.height }]
}

fn check_everything_fits(request: Request, chart: Chart<Int>) {
  expect chart.height <= request.height
  all = chart.tracks.flat_map(track => boxes(track))
  for at, a in all {
    expect 0 <= a.x and a.x + a.width <= request.width
    expect 0 <= a.y and a.y + a.height <= chart.height
    for b in all[..at] {
      expect a.x + a.width <= b.x
        or b.x + b.width <= a.x
        or a.y + a.height <= b.y
        or b.y + b.height <= a.y
    }
  }

  for track in chart.tracks {
    name = request.sets[track.set].name
    label = track.label
    expect (label.text, label.width, label.height) == (name.text, name.width, name.height)
    expect marks(track).first_items(max(track.bars.size, 1)).any(under => {
      under.y == label.y + label.height
        and label.x <= under.x + under.width
        and under.x <= label.x + label.width
    })
  }
}

fn check_omissions_are_small(request: Request, chart: Chart<Int>) {
  largest = chart.omitted.map(each => each.items.size).max() else return
  expect not chart.columns.is_empty()
  smaller = chart.columns.filter(column => column.items.size < largest)
  if smaller.is_empty() { return }

  // The one exception is a column without which the focus would have no bar.
  focus = request.options.focus else -1
  expect smaller == chart.columns.filter(column => column.sets.has(focus)) and smaller.size == 1
}

fn check_limits_are_kept(request: Request, chart: Chart<Int>) {
  options = request.options
  if options.max_columns is some(most) { expect chart.columns.size <= most }

  // Only the first combination is excused: one of the focus's largest, or else of the largest.
  all = chart.columns.map(each => (each.items.size, copy each.sets))
    + chart.omitted.map(each => (each.items.size, copy each.sets))
  of_focus = all.filter(each => options.focus is some(set) and each.1.has(set))
  candidates = if of_focus.is_empty() { all } else { of_focus }
  largest = candidates.map(each => each.0).max() else return
  expect chart.columns.any(first => {
    candidates.has((largest, first.sets))
      and chart.columns.all(column => column.items.size >= options.min_count or column == first)
  })
}

fn check_omissions_are_needed(request: Request, chart: Chart<Int>) {
  shown = chart.columns.map(column => column.items.size)
  omitted = chart.omitted.map(each => each.items.size)
  total = shown.sum() + omitted.sum()
  expect would_fit(request, shown, total)
  if omitted.max() is some(next) {
    expect request.options.max_columns == shown.size
      or next < request.options.min_count
      or not would_fit(request, shown + [next], total)
  }

  if not request.options.keep_scale { return }
  gap = request.options.column_gap
  for strip in strips(chart) {
    true_share = i128(request.width + gap) * strip.count / total
    expect strip.width + gap >= true_share / 2
  }
}

// The columns and then the band, which takes room as a last column would.
fn strips(chart: Chart<Int>) -> List<Band> {
  var all = chart.columns.map(each => {
    Band { count: each.items.size, x: each.x, width: each.width, is_widened: each.is_widened }
  })

  if chart.band is some(band) { all.push(band) }
  all
}

// Gives each column the least that it may have, in parts that are small enough to need no rounding.
fn would_fit(request: Request, shown: [Int], total: Int) -> Bool {
  var counts = copy shown
  if request.options.show_rest and shown.sum() < total { counts.push(total - shown.sum()) }

  parts = 2 * i128(total)
  gap = request.options.column_gap
  var right = -parts * gap
  for count in counts {
    half_share = i128(request.width + gap) * count - parts * gap
    least = parts * request.options.min_column_width
    right += parts * gap + if request.options.keep_scale { max(least, half_share) } else { least }
  }

  right <= parts * request.width
}

fn check_band_is_the_rest(request: Request, chart: Chart<Int>) {
  expect (chart.band is not none) == (request.options.show_rest and not chart.omitted.is_empty())
  if chart.band is some(band) {
    expect band.count == chart.omitted.flat_map(each => each.items).size
  }
}

fn check_pieces(request: Request, chart: Chart<Int>) {
  band = chart.band else {
    expect chart.tracks.all(track => track.piece is none)
    return
  }

  omitted = Set.of(chart.omitted.flat_map(each => each.items))
  for track in chart.tracks {
    own = Set.of(request.sets[track.set].items).count(item => omitted.has(item))
    expect (track.piece is not none) == (own > 0)
    piece = track.piece else continue
    expect piece.x == band.x and piece.width == max(1, i128(band.width) * own / omitted.size)
  }
}

fn check_widths_follow_counts(request: Request, chart: Chart<Int>) {
  all = strips(chart)
  last = all.last() else return
  expect all[0].x == 0 and last.x + last.width == request.width

  gap = request.options.column_gap
  for at in 1..all.size {
    before = all[at - 1]
    expect all[at].x == before.x + before.width + gap
  }

  // A column is widened just when its share of the room that the others have is too small.
  to_scale = all.filter(strip => not strip.is_widened)
  room = to_scale.sum(strip => strip.width + gap)
  items = to_scale.sum(strip => strip.count)
  for a in all {
    expect a.is_widened == (i128(room) * a.count / items - gap < request.options.min_column_width)
    expect a.width >= request.options.min_column_width
    if a.is_widened {
      expect a.width == request.options.min_column_width
      continue
    }

    // Each width is within one unit of being to scale.
    for b in to_scale {
      expect i128(a.width + gap - 1) * b.count < i128(b.width + gap + 1) * a.count
    }
  }
}

// Goes down the chart a row at a time.
fn check_row_spacing(request: Request, chart: Chart<Int>) {
  options = request.options
  tallest = chart.tracks.map(track => request.sets[track.set].name.height).max() else {
    expect chart.height == 0
    return
  }

  thickness = marks(chart.tracks[0])[0].height
  expect options.min_bar_height <= thickness <= options.max_bar_height
  expect thickness == options.max_bar_height or chart.height + chart.row_count > request.height

  var bottom = 0
  for row in 0..chart.row_count {
    top = if row == 0 { 0 } else { bottom + options.row_gap }
    for track in chart.tracks.filter(track => track.row == row) {
      expect marks(track).all(mark => mark.y == top + tallest and mark.height == thickness)
    }

    bottom = top + tallest + thickness
  }

  expect chart.height == bottom
}

fn left_edge(track: Track) -> Int { min(track.label.x, marks(track)[0].x) }

// True if the next set in the track's row could start here.
fn is_clear_at(track: Track, x: Int, options: Options) -> Bool {
  track.label.x + track.label.width + options.label_gap <= x
    and marks(track).all(mark => mark.x + mark.width <= x)
}

fn check_label_gaps(request: Request, chart: Chart<Int>) {
  for a in chart.tracks {
    for b in chart.tracks {
      if a.row == b.row and marks(a)[0].x < marks(b)[0].x {
        expect is_clear_at(a, left_edge(b), request.options)
      }
    }
  }
}

fn check_rows_are_few(request: Request, chart: Chart<Int>) {
  for track in chart.tracks {
    x = left_edge(track)
    in_the_way = chart.tracks.filter(other => {
      (left_edge(other) <= x and not is_clear_at(other, x, request.options))
        or request.sets[other.set].items.any(item => request.sets[track.set].items.has(item))
    })

    // No set is lower than it has to be.
    for row in 0..track.row { expect in_the_way.any(other => other.row == row) }
  }

  // With a band, sets that meet in an omitted combination are in each other's way there.
  if not chart.omitted.is_empty() and chart.band is none { return }
  crowds = chart.tracks.map(track => {
    x = left_edge(track)
    chart.tracks.count(
      other => left_edge(other) <= x and not is_clear_at(other, x, request.options)
    )
  })

  expect chart.row_count == (crowds.max() else 0)
}

// The slow method's time doubles with each column, so ordering.tests has the larger charts.
fn check_bars_are_few(request: Request, chart: Chart<Int>) {
  if chart.columns.size > 10 { return }
  expect chart.tracks.sum(track => track.bars.size) == fewest_bars(
    chart.columns.map(column => column.sets),
    request.options.focus,
    request.options.focus_first,
  )
}

fn check_labels_sit_on_widest_bars(request: Request, chart: Chart<Int>) {
  for track in chart.tracks {
    label = track.label
    if track.bars.is_empty() {
      piece = track.piece else panic("a track has a bar or a piece")
      expect label.x == piece.x or (label.x < piece.x and label.x + label.width == request.width)
      continue
    }

    widest = track.bars.first_where(bar => track.bars.all(other => other.width <= bar.width))
    start = widest?.x else panic("a track has a bar")
    last = track.bars[track.bars.size - 1]
    (set_start, set_end) = (track.bars[0].x, last.x + last.width)

    // It only slides left, and only as far as it must.
    end = label.x + label.width
    expect label.x <= start and (end <= set_end or label.x <= set_start)
    expect label.x >= set_start or end == request.width
    expect label.x == start or end >= set_end
  }
}

fn check_lists_are_in_order(request: Request, chart: Chart<Int>) {
  expect chart.tracks.map(track => track.set).is_sorted() and chart.undrawn_sets.is_sorted()
  expect chart.tracks.size + chart.undrawn_sets.size == request.sets.size

  given = Set.of(request.sets.flat_map(set => set.items))
  for items in chart.columns.map(each => each.items) + chart.omitted.map(each => each.items) {
    expect items == given.keys().filter(item => items.has(item))
  }

  // ties.tests has which of one size are omitted. They're listed by their sets.
  expect chart.omitted.map(each => (-each.items.size, copy each.sets)).is_sorted()
}
