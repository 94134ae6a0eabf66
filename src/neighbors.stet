// Recognizes the ringing of notes that weren't struck.
import ./tone { cents_from }

// Another note on the same pan, which may ring in sympathy.
pub data Neighbor {
  pitch_hz: F64,
  // How far off a tone may be, and still be this note's.
  tolerance_cents: F64,
}

// A neighbor that a tone is likely to come from, going by its frequency.
pub data Sympathy {
  // The neighbor's index.
  index: Int,
  // 1 for the neighbor's fundamental, 2 for its octave and 3 for its twelfth.
  harmonic: Int,
  // How sharp the tone is of that.
  cents: F64,
}

// A tuner puts a note's first three modes on its harmonics.
const tuned_harmonics = 3

// Returns the nearest partial of any neighbor, if the tone is within that neighbor's tolerance.
pub fn find_sympathy(hz: F64, neighbors: [Neighbor]) -> Sympathy? {
  var matches = List<Sympathy>()
  for harmonic in 1..=tuned_harmonics {
    for index, neighbor in neighbors {
      cents = cents_from(neighbor.pitch_hz * F64(harmonic), hz)
      if cents.abs() <= neighbor.tolerance_cents {
        matches.push(Sympathy { index, harmonic, cents })
      }
    }
  }

  // Of two that are about as near, the lower harmonic rings more readily.
  nearest = try matches.min_by(each => each.cents.abs())
  matches
    .filter(each => not nearest.is_clearly_nearer_than(each.cents))
    .min_by(each => (each.harmonic, each.cents.abs()))
}

// Notes in octaves and fifths share partials, which differ by a few cents in any temperament.
const clear_margin_cents = 10.0

pub fn Sympathy.is_clearly_nearer_than(self, cents: F64) -> Bool {
  @cents.abs() + clear_margin_cents < cents.abs()
}
