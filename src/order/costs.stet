// Ordering columns is a traveling salesman's problem. Join the chart's two sides in one extra
// column that's in no set, and a round trip through all the columns passes two ends for every bar.
// So the cost of a step is the number of sets that are in just one of its two columns.

pub type Costs {
  pub readonly column_count: Size,
  words_per_column: Size,
  bits: List<u64>,  // One bit for each set of each column.
  is_in_focus: List<Bool>,
  focus_toll: Int,
}

// Each column is given as the list of its sets.
pub fn Costs.new(columns: [[Int]], focus: Int?) -> Costs {
  var sets = Set<Int>()
  for column in columns { sets.extend(column) }

  words_per_column = sets.size.ceil_div(64)
  var bits = List.filled((columns.size + 1) * words_per_column, u64(0))
  for at, column in columns {
    for set in column {
      bit = sets.position(set) else panic("every column's sets were added")
      bits[at * words_per_column + bit / 64] |= u64(1) << (bit % 64)
    }
  }

  Costs {
    column_count: columns.size,
    words_per_column,
    bits,
    is_in_focus: columns.map(column => focus is some(set) and column.has(set)) + [false],
    // This is more than the ends of any whole trip, so no saving can pay for breaking the focus.
    focus_toll: (columns.size + 1) * sets.size + 1,
  }
}

// The extra column, which stands for the chart's sides.
pub fn Costs.margin(self) -> Size { @column_count }

// Returns how many bars start or stop between two neighbors.
pub fn Costs.bar_ends(self, a: Int, b: Int) -> Int {
  var ends = 0
  for word in 0..@words_per_column {
    ends += (@bits[a * @words_per_column + word] ^ @bits[b * @words_per_column + word]).count_ones()
  }

  ends
}

pub fn Costs.step(self, a: Int, b: Int) -> Int {
  @bar_ends(a, b) + if @is_in_focus[a] != @is_in_focus[b] { @focus_toll } else { 0 }
}
