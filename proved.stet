// Claims that compare two calls of `layout`.

import ./setbars { NamedSet, Options, Problem, layout }
import ./src/rules { combinations_in }

// A request that's too short is accepted at the height that it asks for and at any above, and gets
// the same refusal at any below. No height cures any other refusal.
fn refusal_asks_for_least_height<Item: Key + Copy + Owned>(
  sets: [NamedSet<Item>],
  width: Size,
  height: Size,
  other_height: Size,
  options: Options,
) -> Bool {
  claim result

  _ = layout(sets, width, height, options) catch refusal {
    is_cured = refusal is :too_short(needed) and other_height >= needed
    _ = layout(sets, width, other_height, options) catch again {
      return again == refusal and not is_cured
    }

    return is_cured
  }

  true
}

// Whether the focus is first or not, the same combinations are shown and omitted, and every count
// is the same. The heights may differ, since another order may need more rows.
fn focus_first_changes_only_order<Item: Key + Copy + Owned>(
  sets: [NamedSet<Item>],
  width: Size,
  height: Size,
  other_height: Size,
  options: Options,
) -> ProofOnly<Bool> fails Problem {
  claim if succeeds { result }

  off = layout(sets, width, height, Options { ..options, focus_first: false })
  on = layout(sets, width, other_height, Options { ..options, focus_first: true })

  totals_off = (off.shown_count(), off.omitted_count())
  totals_on = (on.shown_count(), on.omitted_count())
  proof_only(
    is_permutation(combinations_in(on.columns), combinations_in(off.columns))
      and identical(on.omitted, off.omitted)
      and on.set_counts == off.set_counts
      and on.band?.count == off.band?.count
      and totals_on == totals_off
  )
}

// A generic function is only proved for the types that it's called with. The arguments here don't
// limit the claim.
pub fn for_ints_and_texts(ints: [NamedSet<Int>], texts: [NamedSet<Text>], size: Size) -> Bool {
  _ = focus_first_changes_only_order(ints, size, size, size, Options {}) catch _ { return false }
  _ = focus_first_changes_only_order(texts, size, size, size, Options {}) catch _ { return false }
  refusal_asks_for_least_height(ints, size, size, size, Options {})
    and refusal_asks_for_least_height(texts, size, size, size, Options {})
}
