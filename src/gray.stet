// A Gray code lists combinations so that each differs from the last by one fixture. Both surveys go
// by one, and their proofs use this to say where each combination comes.

// The position whose code, `position ^ (position >> 1)`, is this.
pub spec fn position_of(code: u32) -> u32 {
  twos = code ^ (code >> 1)
  fours = twos ^ (twos >> 2)
  eights = fours ^ (fours >> 4)
  sixteens = eights ^ (eights >> 8)
  sixteens ^ (sixteens >> 16)
}
