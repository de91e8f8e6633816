// Warns of narrow gaps between buildings. The grid all but stops the wind in one, so a seat that's
// in its jet can be measured as calm.

// A spot is at most ten cells from a gap that's narrower than five, so its rating may be too calm.
pub data Warning {
  // Across the narrowest such gap, in meters. It needs a `cell_size` of at most a fifth of this.
  gap_length: F64,
}
