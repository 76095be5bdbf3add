// Treats each overflow as a sign that claims come in clusters.

import json { Json }
import ./margin { Risk }

// After one overflow, this adds about 6 points to a claim rate of 50%, at a risk limit of 1%.
const first_clustering = 0.0025

// Each level has four times the clustering of the last, which about doubles the margin. So a few
// overflows are enough to reach any margin. Before the last of these, every rate is at its highest.
const clusterings: List<F64> = List.filled_by(41, level => if level == 0 {
  0.0
} else {
  first_clustering * F64(4).powi(level - 1)
})

// The caution that all pools share.
pub type Caution {
  // The overflows that haven't worn off yet.
  pub readonly level: Size = 0,
  // How often the level has changed, and how often it had once the last overflow was counted. Each
  // pool compares these with its own standing, so that a change doesn't have to visit them all.
  pub readonly changes: Size = 0,
  last_overflow: Size = 0,
  // How much of a level all pools have worn off since it last changed.
  worn: F64 = 0.0,
}
  claim @last_overflow <= @changes

pub Caution is Json

// One pool's part in the caution, as of some number of changes to the level.
pub type Standing {
  pub readonly as_of: Size,
  // The units claimed without trouble since that change. No integer type bounds this.
  calm_units: F64 = 0.0,
  // How much of a level those have worn off.
  worn: F64 = 0.0,
}

pub Standing is Json

// Before there were pools, the caution and the one pool's standing were kept together.
pub type CautionV1 { level: Size = 0, is_overflowing: Bool = false, calm_units: F64 = 0.0 }
  claim if @is_overflowing { @level > 0 }

pub CautionV1 is Json

pub fn CautionV1.upgraded(self, capacity: Size, max_risk: Risk) -> (Caution, Standing) {
  claim result.0.level == @level and result.0.is_overflowing(result.1) == @is_overflowing

  // A whole level or more means that the policy has changed since. The units are then left for the
  // pool's next claim to weigh.
  share = @calm_units * max_risk / F64(capacity)
  worn = if share < 1.0 { share } else { 0.0 }
  standing = Standing { as_of: if @is_overflowing { 0 } else { 1 }, calm_units: @calm_units, worn }
  (Caution { level: @level, changes: 1, last_overflow: 1, worn }, standing)
}

pub fn Caution.new() -> Caution { Caution {} }

pub fn Caution.clustering(self) -> F64 {
  claim 0.0 <= result <= 1e21

  clusterings[min(@level, clusterings.size - 1)]
}

// The standing of a pool that has just been opened.
pub fn Caution.new_standing(self) -> Standing { Standing { as_of: @changes } }

// An overflow lasts in each pool until promising starts again there. All the claims before then
// come from decisions that were made without it, so they're one lesson, even if they're in other
// pools, or if releases take the total back and forth over capacity.
pub fn Caution.is_overflowing(self, standing: Standing) -> Bool {
  @level > 0 and standing.as_of < @last_overflow
}

pub fn Caution.note_overflow(edit self, standing: Standing) {
  if @is_overflowing(standing) { return }
  @set_level(@level + 1)
  @last_overflow = @changes
}

// Ends any overflow that's under way in this pool, and forgets what it wore off earlier levels.
pub fn Standing.catch_up(edit self, caution: Caution) {
  if @as_of != caution.changes { self = caution.new_standing() }
}

// A risk limit of 1% expects an overflow in every 100 times that the capacity is filled, so it
// takes that long to lose a level. If overflows come any faster, the level climbs until they don't.
pub fn Caution.note_calm_claim(
  edit self,
  edit standing: Standing,
  size: Size,
  capacity: Size,
  max_risk: Risk,
) {
  if @level == 0 or @is_overflowing(standing) { return }
  standing.catch_up(self)
  standing.calm_units += F64(size)

  // This is exactly 0 if no other pool has worn any off, so a lone pool's count isn't rounded.
  worn_by_others = @worn - standing.worn
  if standing.calm_units * max_risk >= F64(capacity) * (1.0 - worn_by_others) {
    @set_level(@level - 1)
  } else {
    standing.worn = standing.calm_units * max_risk / F64(capacity)
    @worn = worn_by_others + standing.worn
  }
}

fn Caution.set_level(edit self, level: Size) {
  @level = level
  @changes += 1
  @worn = 0.0
}

pub proof fn levels_add_clustering(before: Caution, after: Caution) {
  claim if before.level <= after.level { before.clustering() <= after.clustering() }
  claim if before.level < min(after.level, 40) { before.clustering() < after.clustering() }
}
