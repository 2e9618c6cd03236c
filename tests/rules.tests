import setbars { Name, NamedSet, Options }
import ./checks { Request, check_rules }

// Few items and small lengths make sets overlap, labels collide and columns run out of room.
type Item = Int where 0 <= it < 24
type Small = Int where 0 <= it <= 6

data DrawnSet { items: List<Item>, width: Small, height: Small }

data Drawn { sets: List<DrawnSet>, width: u8, focus: u8?, keep_scale: Bool, lengths: [Small; 6] }

fn request_for(drawn: Drawn) -> Request {
  sets = drawn.sets.map(set => {
    name = Name { text: "{set.items}", width: set.width * set.width, height: set.height }
    NamedSet { name, items: set.items.map(item => Int(item)) }
  })

  options = Options {
    focus: if sets.is_empty() { none } else { drawn.focus.map(pick => Int(pick) % sets.size) },
    keep_scale: drawn.keep_scale,
    min_column_width: drawn.lengths[0] + 1,
    column_gap: drawn.lengths[1],
    min_bar_height: drawn.lengths[2] + 1,
    max_bar_height: drawn.lengths[2] + drawn.lengths[3] + 1,
    row_gap: drawn.lengths[4],
    label_gap: drawn.lengths[5],
  }

  Request { sets, width: drawn.width, height: 0, options }
}

test "every rule holds, at the size that a refusal asks for" (drawn: Drawn, spare_height: u8) {
  var request = request_for(drawn)
  for _ in 0..3 {
    chart = setbars.layout(request.sets, request.width, request.height, request.options) catch e {
      match e {
        :too_narrow(needed) => request.width = needed
        :too_short(needed) => request.height = needed + spare_height
        :no_such_focus(_) | :too_tall => fail e
      }

      continue
    }

    check_rules(request, chart)
    return
  }

  panic("the size that was asked for wasn't enough")
}
