// The terms in which the package's claims are written, with a file in rules/ for each subject. None
// of this is compiled, and the lemmas are in proofs/.

part rules/items
part rules/order
part rules/budget
part rules/widths
part rules/tracks
part rules/rows
part rules/areas
part rules/refusals

import ../setbars { Band, Bar, Column, Combination, Label, Name, NamedSet, Options, Piece, Track }
