// One line can be sung in many ways. A variation tips the close choices, the same way each time.

const variation_count = 1000

// Variation 0 is the plain reading.
pub type Variation = Int where 0 <= it < variation_count

pub fn next_variation(variation: Variation) -> Variation { (variation + 1) % variation_count }

// How much a variation dislikes the choice with this number, from `-most` to `most`.
pub fn whim(variation: Variation, choice: Int, most: Int) -> Int {
  claim if choice >= 0 and most >= 0 { -most <= result <= most }

  if variation == 0 { return 0 }
  mixed = (variation * 7919 + choice * 10_477) % 65_521
  mixed * mixed % 65_521 % (2 * most + 1) - most
}
