// Gathers the proved rules that span several calls, and declares the maps that they share. The
// rules themselves are in the parts below. The other files in proofs/ are parts of the modules that
// they're about, since they use those modules' private names.
//
// This file has to keep its name and place, since Stet proves a proved.stet together with what it
// imports from its own folder and below. The package's users can't import it.

part proofs/forms, proofs/writes, proofs/merges, proofs/pair, proofs/grid_cell

import ./grid { Cell, Grid }
import ./pair { Pair }
import ./symmap { Found, SymMap }

// The transformations and keys are Ints, but the group and the two functions can be any at all.
pub type MapOf<V: Equal + Copy + Owned> = SymMap<Int, Int, V>

pub type IntMap = MapOf<Int>

// Unlike Ints, floats can be equal without being identical, or not equal to themselves.
pub type FloatMap = MapOf<F64>
