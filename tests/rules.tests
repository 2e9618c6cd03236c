import random
import setbars { Chart, Name, NamedSet, Options }
import ./checks { Request, check_rules }

// Few items and small lengths make sets overlap, labels collide and columns run out of room.
type Item = Int where 0 <= it < 24
type Small = Int where 0 <= it <= 6

data DrawnSet { items: List<Item>, width: Small, height: Small }

data Drawn { sets: List<DrawnSet>, width: u8, focus: u8?, keep_scale: Bool, lengths: [Small; 6] }

fn request_for(drawn: Drawn) -> Request {
  sets = drawn.sets.map(set => {
    name = Name { text: "{set.items}", width: set.width * set.width, height: set.height }
    NamedSet { name, items: set.items.map(item => Int(item)) }
  })

  options = Options {
    focus: if sets.is_empty() { none } else { drawn.focus.map(pick => Int(pick) % sets.size) },
    keep_scale: drawn.keep_scale,
    min_column_width: drawn.lengths[0] + 1,
    column_gap: drawn.lengths[1],
    min_bar_height: drawn.lengths[2] + 1,
    max_bar_height: drawn.lengths[2] + drawn.lengths[3] + 1,
    row_gap: drawn.lengths[4],
    label_gap: drawn.lengths[5],
  }

  Request { sets, width: drawn.width, height: 0, options }
}

test "a refusal asks for the least size that would do, and every rule holds at that size" (
  drawn: Drawn,
  spare_height: u8,
) {
  check_at_size_asked_for(request_for(drawn), spare_height)
}

data Limits { max_columns: Small?, min_count: Small, show_rest: Bool }

fn limited(options: Options, limits: Limits) -> Options {
  Options {
    ..options,
    max_columns: limits.max_columns.map(most => Size(most + 1)),
    min_count: limits.min_count / 2 + 1,
    show_rest: limits.show_rest,
  }
}

test "every rule holds under any limits, with or without the rest" (
  drawn: Drawn,
  limits: Limits,
  spare_height: u8,
) {
  var request = request_for(drawn)
  request.options = limited(request.options, limits)
  check_at_size_asked_for(request, spare_height)
}

test "every rule holds with the focus first, and the same things are shown" (
  drawn: Drawn,
  limits: Limits,
  spare_height: u8,
) {
  var request = request_for(drawn)
  request.options = Options { ..limited(request.options, limits), focus_first: true }
  check_at_size_asked_for(request, spare_height)
  check_only_order_changes(Request { ..request, width: max(request.width, 36), height: 1 << 56 })
}

// Compares a request that has the focus first with the same one without that.
fn check_only_order_changes(request: Request) {
  on = lay_out(request)
  off = lay_out(Request { ..request, options: Options { ..request.options, focus_first: false } })
  expect on.columns.map(each => (each.sets, each.items)).sorted()
    == off.columns.map(each => (each.sets, each.items)).sorted()
  expect on.omitted == off.omitted and on.set_counts == off.set_counts
  expect on.band?.count == off.band?.count and on.undrawn_sets == off.undrawn_sets

  // The option either puts the focus at the edge, or changes nothing.
  is_at_edge = request.options.focus is some(set) and on.columns.first()?.sets.has(set) == true
  if not is_at_edge { expect on == off }
}

// Starts from a size that may be too small, and takes each refusal at its word.
fn check_at_size_asked_for(take request: Request, spare_height: Size) {
  names = request.sets.filter(set => not set.items.is_empty()).map(set => set.name.width)
  column = request.options.min_column_width
  columns = if request.options.show_rest { 2 * column + request.options.column_gap } else { column }
  least_width = max(columns, names.max() else 0)
  if request.width < least_width {
    expect lay_out(request) fails :too_narrow(least_width)
    request.width = least_width
  }

  expect lay_out(Request { ..request, width: least_width - 1 }) fails :too_narrow(least_width)

  // The height that's needed is what a chart with room to spare uses, if its bars can't grow.
  thin = Options { ..request.options, max_bar_height: request.options.min_bar_height }
  least_height = lay_out(Request { ..request, height: 1 << 56, options: thin }).height
  if request.height < least_height {
    expect lay_out(request) fails :too_short(least_height)
    expect lay_out(Request { ..request, height: least_height - 1 }) fails :too_short(least_height)
    request.height = least_height
  }

  check_rules(request, lay_out(request))
  request.height += spare_height
  check_rules(request, lay_out(request))
}

fn lay_out(request: Request) -> Chart<Int> {
  setbars.layout(request.sets, request.width, request.height, request.options)
}

// Generated inputs are seldom large enough to need the search, or to have a long tail.
fn survey(seed: Int) -> List<NamedSet<Int>> {
  var rng = random.new(seed)
  List.filled_by(14, at => {
    name = Name { text: "answer {at}", width: 10 + rng.below(60), height: 12 }
    NamedSet {
      name,
      items: List.filled_by(200, person => person).filter(_ => rng.below(2 + at * at / 2) == 0),
    }
  })
}

test "every rule holds for a survey with dozens of combinations" {
  options = Options { focus: each(none, 2, 13), keep_scale: each(true, false) }
  request = Request { sets: survey(each(0..2)), width: each(150, 600), height: 400, options }
  chart = setbars.layout(request.sets, request.width, request.height, options)
  expect chart.columns.size > 15
  check_rules(request, chart)
}

test "every rule holds for any survey" (seed: u16, width: u8, focus: u8, keep_scale: Bool) {
  sets = survey(seed)
  options = Options {
    focus: Int(focus) % sets.size,
    keep_scale,
    min_column_width: 2,
    column_gap: 1,
  }

  check_at_size_asked_for(Request { sets, width, height: 0, options }, spare_height: 30)
}

test "every rule holds for a survey under limits, with or without the rest" {
  options = Options {
    focus: each(none, 13),
    keep_scale: each(true, false),
    max_columns: each(none, 1, 6),
    min_count: each(1, 3, 500),
    show_rest: each(true, false),
  }

  request = Request { sets: survey(0), width: each(90, 600), height: 0, options }
  check_at_size_asked_for(request, spare_height: 30)
}

test "every rule holds for a survey with any answer first, and the same things are shown" {
  options = Options {
    focus: each(0..14),
    focus_first: true,
    max_columns: each(none, 6),
    show_rest: true,
  }

  request = Request { sets: survey(0), width: 600, height: 600, options }
  check_rules(request, lay_out(request))
  check_only_order_changes(request)
}

// Sets that mostly keep to themselves, so that many of them could share a row.
fn clubs(edit rng: random.Rng) -> List<NamedSet<Int>> {
  List.filled_by(2 + rng.below(9), at => {
    name = Name { text: "club {at}", width: rng.below(80), height: rng.below(30) }
    first = rng.below(60)
    NamedSet { name, items: List.filled_by(rng.below(14), step => first + step) }
  })
}

test "every rule holds with spacing that's far from the defaults" {
  var rng = random.new(each(0..100))
  sets = clubs(edit rng)
  min_bar_height = 1 + rng.below(24)
  options = Options {
    focus: if rng.chance(0.5) { rng.below(sets.size) } else { none },
    keep_scale: rng.chance(0.5),
    min_column_width: 1 + rng.below(40),
    column_gap: rng.below(20),
    min_bar_height,
    max_bar_height: min_bar_height + rng.below(24),
    row_gap: rng.below(50),
    label_gap: rng.below(100),
    max_columns: each(none, 3),
    show_rest: each(false, true),
  }

  request = Request { sets, width: rng.below(600), height: 0, options }
  check_at_size_asked_for(request, spare_height: rng.below(100))
}

test "the rest moves no column out of its order, and changes nothing if nothing is omitted" {
  sets = survey(each(0..2))
  options = Options { focus: each(none, 13), max_columns: each(none, 5, 20) }
  plain = setbars.layout(sets, 2_000, 600, options)
  with_rest = setbars.layout(sets, 2_000, 600, Options { ..options, show_rest: true })
  expect with_rest.columns.map(column => column.sets) == plain.columns.map(column => column.sets)
  expect (with_rest == plain) == (options.max_columns is none)
}

test "the order in which items are listed doesn't move anything" {
  sets = survey(0)
  backward = sets.map(set => NamedSet { name: set.name, items: set.items.reversed() })
  expect setbars.layout(backward, 300, 400).tracks == setbars.layout(sets, 300, 400).tracks
}

test "every rule holds at the largest size" {
  most = 1 << 56
  name = Name { text: "wide", width: most, height: most / 4 }
  sets = [NamedSet<Int> { name, items: [1, 2] }, NamedSet<Int> { name, items: [2, 3] }]
  options = Options { column_gap: each(0, most), max_bar_height: most, label_gap: most }
  request = Request { sets: copy sets, width: most, height: most, options }
  check_rules(request, setbars.layout(sets, most, most, options))
}

// The claims say nothing of a call that panics, as one would if its arithmetic overflowed.
test "no mix of the least and the greatest lengths panics" {
  most = 1 << 56
  name = Name { text: "name", width: each(0, most), height: each(0, most) }
  memberships: List<List<Int>> = [[1, 2, 3], [3, 4], [5]]
  options = Options {
    keep_scale: each(true, false),
    min_column_width: each(1, most),
    column_gap: each(0, most),
    min_bar_height: each(1, most),
    max_bar_height: most,
    row_gap: each(0, most),
    label_gap: each(0, most),
  }

  sets = memberships.map(items => NamedSet { name, items })
  request = Request { sets, width: most, height: most, options }
  chart = lay_out(request) catch e {
    expect e == :too_tall and max(name.height, max(options.min_bar_height, options.row_gap)) == most
    return
  }

  check_rules(request, chart)
}

test "no mix of the least and the greatest widths panics with the rest shown" {
  most = 1 << 56
  (min_column_width, column_gap) = each((1, 0), (1, most - 2), (most / 2, 0))
  name = Name { text: "name", width: each(0, most), height: 1 }

  // The band's width times a set's omitted items is more than an Int can hold.
  memberships = [List.filled_by(600, at => at), List.filled_by(600, at => 400 + at), [1_000]]
  options = Options {
    keep_scale: each(true, false),
    min_column_width,
    column_gap,
    label_gap: each(0, most),
    max_columns: 1,
    show_rest: true,
  }

  sets = memberships.map(items => NamedSet { name, items })
  request = Request { sets, width: most, height: most, options }
  check_rules(request, lay_out(request))
}
