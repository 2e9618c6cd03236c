// Claims that compare two calls of `layout`.

import ./setbars { NamedSet, Options, layout }

// A request that's too short is accepted at the height that it asks for and at any above, and gets
// the same refusal at any below. No height cures any other refusal.
fn refusal_asks_for_least_height<Item: Key + Copy + Owned>(
  sets: [NamedSet<Item>],
  width: Size,
  height: Size,
  other_height: Size,
  options: Options,
) -> Bool {
  claim result

  _ = layout(sets, width, height, options) catch refusal {
    is_cured = refusal is :too_short(needed) and other_height >= needed
    _ = layout(sets, width, other_height, options) catch again {
      return again == refusal and not is_cured
    }

    return is_cured
  }

  true
}

// A generic function is only proved for the types that it's called with. The arguments here don't
// limit the claim.
pub fn for_ints_and_texts(ints: [NamedSet<Int>], texts: [NamedSet<Text>], size: Size) -> Bool {
  refusal_asks_for_least_height(ints, size, size, size, Options {})
    and refusal_asks_for_least_height(texts, size, size, size, Options {})
}
