// Treats each overflow as a sign that claims come in clusters.

import json { Json }
import ./margin { Risk }

// After one overflow, this adds about 6 points to a claim rate of 50%, at a risk limit of 1%.
const first_clustering = 0.0025

// Each level has four times the clustering of the last, which about doubles the margin. So a few
// overflows are enough to reach any margin. Before the last of these, every rate is at its highest.
const clusterings: List<F64> = List.filled_by(41, level => if level == 0 {
  0.0
} else {
  first_clustering * F64(4).powi(level - 1)
})

pub type Caution {
  // The overflows that haven't worn off yet.
  pub readonly level: Size = 0,
  // An overflow lasts until promising starts again. All the claims before then come from the same
  // decisions, so they're one lesson, even if releases take the total back and forth over capacity.
  pub readonly is_overflowing: Bool = false,
  // The units claimed without trouble since the level last changed. No integer type bounds this.
  calm_units: F64 = 0.0,
}
  // An overflow that's under way has been counted.
  claim if @is_overflowing { @level > 0 }

pub Caution is Json

pub fn Caution.new() -> Caution { Caution {} }

pub fn Caution.clustering(self) -> F64 {
  claim 0.0 <= result <= 1e21

  clusterings[min(@level, clusterings.size - 1)]
}

pub fn Caution.note_overflow(edit self) {
  if @is_overflowing { return }
  @level += 1
  @is_overflowing = true
  @calm_units = 0.0
}

pub fn Caution.end_overflow(edit self) { @is_overflowing = false }

// A risk limit of 1% expects an overflow in every 100 times that the capacity is filled, so it
// takes that long to lose a level. If overflows come any faster, the level climbs until they don't.
pub fn Caution.note_calm_claim(edit self, size: Size, capacity: Size, max_risk: Risk) {
  if @level == 0 or @is_overflowing { return }
  @calm_units += F64(size)
  if @calm_units * max_risk >= F64(capacity) {
    @level -= 1
    @calm_units = 0.0
  }
}

pub proof fn levels_add_clustering(before: Caution, after: Caution) {
  claim if before.level <= after.level { before.clustering() <= after.clustering() }
  claim if before.level < min(after.level, 40) { before.clustering() < after.clustering() }
}
