// Treats each overflow as a sign that claims come in clusters.

part old_saves/caution

import json { Json }
import ./levels { Levels }
import ./margin { Risk }
import ./old_saves { CautionV3, CautionV4 }
import ./overcommit { Policy }

// After one overflow, this adds about 6 points to a claim rate of 50%, at a risk limit of 1%.
const first_clustering = 0.0025

// Each level has four times the clustering of the last, which about doubles the margin. So a few
// overflows are enough to reach any margin. Before the last of these, every rate is at its highest.
const clusterings: List<F64> = List.filled_by(41, level => if level == 0 {
  0.0
} else {
  first_clustering * F64(4).powi(level - 1)
})

// The caution that all pools share. The defaults are what a version 4 save means, since one
// that's inside a user's type without `is_saved` has no version, and isn't upgraded.
pub type Caution {
  pub readonly levels: Levels,
  // How often a level has been added or an overflow worn off. Each pool compares this and the next
  // three with its own standing, so that a change doesn't have to visit them all.
  pub readonly changes: Size = 0,
  // The changes that last took the level up from 0, and that last added a level.
  first_overflow: Size = 0,
  last_overflow: Size = 0,
  // An earlier save doesn't say which pools have counted, so all from before its last overflow
  // have. This is that change, or none if it's still the last.
  counted_before: Size? = none,
  // How much of an overflow all pools have worn off since the last change.
  worn: F64 = 0.0,
}
  claim max(@first_overflow, @counted_before else 0) <= @last_overflow <= @changes

pub Caution is Json {
  levels as "level"
  version = 2
  fn upgrade(take old: CautionV4) -> Caution { from_v4(old) }
}

// One pool's part in the caution, as of some number of changes.
pub type Standing {
  pub readonly as_of: Size,
  // The change that had last added a level, when this pool's own overflow was counted.
  counted_at: Size? = none,
  // The units claimed without trouble since `as_of`. No integer type bounds this.
  calm_units: F64 = 0.0,
  // How much of an overflow those have worn off.
  worn: F64 = 0.0,
}

pub Standing is Json

pub fn Caution.new() -> Caution { Caution { levels: Levels(0) } }

pub fn Caution.level(self) -> Size { @levels.present }

// Whether this standing could be from this caution's past.
pub fn Caution.could_have(self, standing: Standing) -> Bool {
  counted_at = standing.counted_at else return standing.as_of <= @changes
  standing.as_of < counted_at <= @last_overflow
}

pub fn Caution.clustering(self) -> F64 {
  claim 0.0 <= result <= 1e21

  clusterings[min(@level(), clusterings.size - 1)]
}

// The standing of a pool that has just been opened.
pub fn Caution.new_standing(self) -> Standing { Standing { as_of: @changes } }

// An overflow lasts in each pool until promising starts again there. All the claims before then
// come from decisions that were made without it, so they add no other level, even if they're in
// other pools, or if releases take the total back and forth over capacity.
pub fn Caution.is_overflowing(self, standing: Standing) -> Bool {
  @level() > 0 and standing.as_of < @last_overflow
}

// Whether this pool has itself overflowed during the overflow that's under way there.
pub fn Caution.has_counted(self, standing: Standing) -> Bool {
  @is_overflowing(standing)
    and (standing.as_of < (@counted_before else @last_overflow)
      or (standing.counted_at is some(at) and at >= @first_overflow))
}

pub fn Caution.note_overflow(edit self, edit standing: Standing) {
  if @has_counted(standing) { return }
  if @is_overflowing(standing) { @levels.hold_one_more() } else { @add_level() }
  standing.counted_at = @last_overflow
}

fn Caution.add_level(edit self) {
  @note_change()
  if @level() == 0 {
    @first_overflow = @changes
    @counted_before = 0
  } else if @counted_before is none {
    @counted_before = @last_overflow
  }

  @last_overflow = @changes
  @levels.add_level()
}

// Ends any overflow that's under way in this pool, and forgets what it wore off earlier ones.
pub fn Standing.catch_up(edit self, caution: Caution) {
  if @as_of != caution.changes { self = caution.new_standing() }
}

// A risk limit of 1% expects an overflow in every 100 times that the capacity is filled, so it
// takes that long to wear one off. If overflows come any faster, the level climbs until they don't.
pub fn Caution.note_calm_claim(
  edit self,
  edit standing: Standing,
  size: Size,
  capacity: Size,
  max_risk: Risk,
) {
  if @level() == 0 or @is_overflowing(standing) { return }
  standing.catch_up(self)
  standing.calm_units += F64(size)

  // This is exactly 0 if no other pool has worn any off, so a lone pool's count isn't rounded.
  worn_by_others = @worn - standing.worn
  if standing.calm_units * max_risk >= F64(capacity) * (1.0 - worn_by_others) {
    @levels.wear_one_off()
    @note_change()
  } else {
    standing.worn = standing.calm_units * max_risk / F64(capacity)
    @worn = worn_by_others + standing.worn
  }
}

fn Caution.note_change(edit self) {
  @changes += 1
  @worn = 0.0
}

pub proof fn levels_add_clustering(before: Caution, after: Caution) {
  claim if before.level() <= after.level() { before.clustering() <= after.clustering() }
  claim if before.level() < min(after.level(), 40) { before.clustering() < after.clustering() }
}
