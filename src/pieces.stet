// Gives each set its share of the band.

import ../setbars { Band, Piece, SetCount }

// Returns each set's piece, if there's a band and the set has omitted items. The sets don't have
// rows yet, so the pieces have no y and no height.
pub fn pieces_in(band: Band?, set_counts: [SetCount]) -> List<Piece?> {
  set_counts.map(count => piece_in(try band, count.omitted))
}

fn piece_in(band: Band, omitted: Int) -> Piece? {
  if omitted == 0 { return none }
  share = Int(i128(band.width) * omitted / band.count)
  Piece { x: band.x, y: 0, width: max(share, 1), height: 0 }
}
