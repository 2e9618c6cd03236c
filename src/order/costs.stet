// Ordering columns is a traveling salesman's problem. Join the chart's two sides in one extra
// column that's in no set, and a round trip through all the columns passes two ends for every bar.
// So the cost of a step is the number of sets that are in just one of its two columns.

import bitset { BitSet }

pub type Costs {
  pub readonly column_count: Size,
  words_per_column: Size,
  bits: List<u64>,        // One bit for each set of each column.
  known_ends: List<u32>,  // The bar ends between each pair, or empty if they're counted each time.
  zones: List<Zone>,
  toll: Int,
}

// A search asks about millions of steps, so with many sets it pays to count each pair just once.
// The limit on columns keeps that table to 64 MB.
const min_sets_for_table = 512
const max_columns_for_table = 4_000

// A step from one zone to another pays a toll, so a best trip goes through each zone just once.
type Zone = focus | others | margin

// Each column is given as the list of its sets.
pub fn Costs.new(columns: [[Int]], focus: Int?) -> Costs {
  var sets = Set<Int>()
  for column in columns { sets.extend(column) }

  words_per_column = sets.size.ceil_div(64)
  var bits = List.filled((columns.size + 1) * words_per_column, u64(0))
  for at, column in columns {
    for set in column {
      bit = sets.position(set) else panic("every column's sets were added")
      bits[at * words_per_column + bit / 64] |= u64(1) << (bit % 64)
    }
  }

  var costs = Costs {
    column_count: columns.size,
    words_per_column,
    bits,
    known_ends: [],
    zones: columns.map(column => zone_of(focus is some(set) and column.has(set))) + [Zone.others],
    // This is more than the ends of any whole trip, so no saving can pay for breaking the focus.
    toll: (columns.size + 1) * sets.size + 1,
  }

  if sets.size >= min_sets_for_table and columns.size <= max_columns_for_table {
    costs.known_ends = costs.table_of_ends()
  }

  costs
}

fn Costs.table_of_ends(self) -> List<u32> {
  side = @column_count + 1
  var ends = List.filled(side * side, u32(0))
  for a in 0..side {
    for b in 0..a {
      ends[a * side + b] = u32(@bar_ends(a, b))
      ends[b * side + a] = ends[a * side + b]
    }
  }

  ends
}

// The same, for an order that has to start with the columns that lead. These stand for the focus.
// With the margin in a zone of its own, it has them on one side and the others on the other.
pub fn Costs.led_by(columns: [[Int]], leaders: BitSet) -> Costs {
  zones = List.filled_by(columns.size, at => zone_of(leaders.has(at))) + [Zone.margin]
  Costs { ..Costs.new(columns, none), zones }
}

fn zone_of(is_focus: Bool) -> Zone {
  if is_focus { :focus } else { :others }
}

// The extra column, which stands for the chart's sides.
pub fn Costs.margin(self) -> Size { @column_count }

// Returns how many bars start or stop between two neighbors.
pub fn Costs.bar_ends(self, a: Int, b: Int) -> Int {
  if not @known_ends.is_empty() { return @known_ends[a * (@column_count + 1) + b] }

  var ends = 0
  for word in 0..@words_per_column {
    ends += (@bits[a * @words_per_column + word] ^ @bits[b * @words_per_column + word]).count_ones()
  }

  ends
}

pub fn Costs.step(self, a: Int, b: Int) -> Int {
  @bar_ends(a, b) + if @zones[a] != @zones[b] { @toll } else { 0 }
}

// A trip costs the same in either direction. This favors the one that starts with any leaders.
pub fn Costs.first_step(self, column: Int) -> Int {
  is_backward = @zones[@margin()] == :margin and @zones[column] == :others
  @step(@margin(), column) + if is_backward { @toll } else { 0 }
}
