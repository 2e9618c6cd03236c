// Gives each set its share of the band.

import ../setbars { Band, Piece, SetCount }
import ./rules { is_share_of }

// Returns each set's piece, if there's a band and the set has omitted items. The sets don't have
// rows yet, so the pieces have no y and no height.
pub fn pieces_in(band: Band?, set_counts: [SetCount]) -> List<Piece?> {
  proved require if band is some(rest) {
    rest.width > 0 and every count in set_counts { 0 <= count.omitted <= rest.count }
  }

  claim result.size == set_counts.size
  claim every set, piece in result { is_share_of(piece, band, set_counts[set].omitted) }
  claim every piece in result {
    if piece is some(own) {
      band is some(rest) and own.x == rest.x and 1 <= own.width <= rest.width
    }
  }

  set_counts.map(count => piece_in(try band, count.omitted))
}

fn piece_in(band: Band, omitted: Int) -> Piece? {
  proved require band.width > 0 and 0 <= omitted <= band.count
  claim is_share_of(result, band, omitted)
  claim if result is some(piece) { piece.width <= band.width }

  if omitted == 0 { return none }
  share = Int(i128(band.width) * omitted / band.count)
  Piece { x: band.x, y: 0, width: max(share, 1), height: 0 }
}
