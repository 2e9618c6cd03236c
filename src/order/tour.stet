// A round trip through the columns, which is changed by reversing parts of it and can undo that.

pub type Tour { stops: List<Int>, position: List<Int>, history: List<Stretch> }

// Some consecutive positions, which may wrap around the end.
type Stretch { start: Int, size: Int }

// The stops are the numbers from 0 up, in any order.
pub fn Tour.new(take stops: List<Int>) -> Tour {
  var position = List.filled(stops.size, 0)
  for at, stop in stops { position[stop] = at }
  Tour { stops, position, history: [] }
}

// Returns the stop that's so many steps further on, or back if that's negative.
pub fn Tour.after(self, stop: Int, steps: Int) -> Int { @stops[@wrapped(@position[stop] + steps)] }

// Brings a position back onto the trip, from less than a lap outside it.
fn Tour.wrapped(self, at: Int) -> Int {
  if at < 0 { at + @stops.size } else if at >= @stops.size { at - @stops.size } else { at }
}

// Returns all the other stops, in order from this one.
pub fn Tour.opened_at(self, stop: Int) -> List<Int> {
  at = @position[stop]
  @stops[at + 1..] + @stops[..at]
}

// Reverses the part that runs from `first` to `last`, where `outside` is the stop just before it.
// This may reverse the rest instead, which gives the same trip in the other direction.
pub fn Tour.reverse(edit self, outside: Int, first: Int, last: Int) {
  (from, to) = if @after(outside, 1) == first { (first, last) } else { (last, first) }
  size = @wrapped(@position[to] - @position[from]) + 1
  stretch = if 2 * size <= @stops.size {
    Stretch { start: @position[from], size }
  } else {
    Stretch { start: @position[to] + 1, size: @stops.size - size }
  }

  @flip(stretch)
  @history.push(stretch)
}

fn Tour.flip(edit self, stretch: Stretch) {
  // The two ends move inward, in legs that each end before either would wrap around.
  var done = 0
  while done < stretch.size / 2 {
    a = @wrapped(stretch.start + done)
    b = @wrapped(stretch.start + stretch.size - 1 - done)
    leg = min(stretch.size / 2 - done, min(@stops.size - a, b + 1))
    for step in 0..leg {
      (left, right) = (@stops[a + step], @stops[b - step])
      (@stops[a + step], @stops[b - step]) = (right, left)
      (@position[right], @position[left]) = (a + step, b - step)
    }

    done += leg
  }
}

// Returns a point that `undo_to` can go back to, until the next `keep`.
pub fn Tour.mark(self) -> Int { @history.size }

pub fn Tour.undo_to(edit self, mark: Int) {
  while @history.size > mark { @flip(@history.remove(@history.size - 1)) }
}

pub fn Tour.keep(edit self) { @history.clear() }
