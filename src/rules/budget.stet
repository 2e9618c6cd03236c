// How many columns fit, and so what has to be omitted.

part of rules

// What decides how many columns fit. A pitch is a column's width plus one gap, and the room is the
// chart's width plus one gap. `total` counts all the items, whether they're shown or not.
pub spec data Budget { room: Int, min_pitch: Int, keep_scale: Bool, show_rest: Bool, total: Int }

pub spec fn budget_for(width: Int, options: Options, total: Int) -> Budget {
  Budget {
    room: width + options.column_gap,
    min_pitch: options.min_column_width + options.column_gap,
    keep_scale: options.keep_scale,
    show_rest: options.show_rest,
    total,
  }
}

// The least pitch for a column of so many items. This and `limit` are multiplied by twice the
// total, so that half of a share is a whole number.
pub spec fn Budget.need(self, count: Int) -> Int {
  opaque

  max(2 * @total * @min_pitch, if @keep_scale { count * @room } else { 0 })
}

pub spec fn Budget.limit(self) -> Int { 2 * @total * @room }

pub spec fn Budget.fits(self, counts: [Int]) -> Bool {
  counts.sum(count => @need(count)) <= @limit()
}

// So many columns would take all the room at the least pitch, or with `keep_scale` half of it.
pub spec fn Budget.is_crowded_by(self, column_count: Int) -> Bool {
  column_count * @min_pitch * (if @keep_scale { 2 } else { 1 }) > @room
}

// How many items the band has once these are shown, or 0 if there's no band.
pub spec fn Budget.rest_after(self, shown: [Int]) -> Int {
  if @show_rest { @total - shown.sum() } else { 0 }
}

// The shown counts fit, and so does the band that would remain.
pub spec fn Budget.holds(self, shown: [Int]) -> Bool {
  rest = @rest_after(shown)
  shown.sum(count => @need(count)) + (if rest > 0 { @need(rest) } else { 0 }) <= @limit()
}

// The counts don't fit. The last part doesn't rely on `need`, so that a mistake there can't excuse
// showing just a few columns.
pub spec fn Budget.is_exceeded_by(self, counts: [Int]) -> Bool {
  not @holds(counts) and @is_crowded_by(counts.size + Int(@rest_after(counts) > 0))
}

// The shown counts fit, and the next one would break one of the caller's limits or wouldn't fit.
pub spec fn Budget.is_spent(self, shown: [Int], next: Int?, options: Options) -> Bool {
  @holds(shown)
    and if next is some(count) {
      options.max_columns == shown.size
        or count < options.min_count
        or @is_exceeded_by(shown + [count])
    }
}

// The pitch is at least half of the column's true share of the room, rounded down.
pub spec fn Budget.has_half_share(self, pitch: Int, count: Int) -> Bool {
  count * @room < 2 * @total * (pitch + 1)
}
