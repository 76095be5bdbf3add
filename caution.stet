// Treats each overflow as a sign that claims come in clusters.
//
// An overflow concerns every pool, but noting one mustn't visit them all. So the shared Caution has
// a clock, `changes`, which ticks when a level is added or an overflow is worn off. That's the only
// counter. The other five are readings of it, and say when something last happened. A pool's
// Standing has its own readings, and comparing the two tells which of three states the pool is in:
//
//   State                  How to tell                         Its next claim past capacity
//   Calm                   level is 0, or no level has been    adds a level
//                          added since `as_of`
//   Overflow under way     a level has been added since then   makes the present level hold one more
//   ...and it has counted  `counted_at` >= `first_overflow`    changes nothing
//
// Say that "mon" and "tue" are filled at tick 0. "mon" overflows, which adds a level at tick 1.
// Both are still as of 0, so the overflow is under way in both, and only "mon" has counted. When
// "tue" overflows, it counts too. A new promise in "mon" brings it up to tick 1, so it's calm.

part old_saves/caution

import json { Json }
import ./levels { Levels }
import ./margin { Risk }
import ./old_saves { CautionV3, CautionV4 }
import ./overcommit { Policy }

// After one overflow, this adds about 6 points to a claim rate of 50%, at a risk limit of 1%.
const first_clustering = 0.0025

// Each level has four times the clustering of the last, which about doubles the margin. So a few
// overflows are enough to reach any margin. Before the last of these, every rate is at its highest.
const clusterings: List<F64> = List.filled_by(41, level => if level == 0 {
  0.0
} else {
  first_clustering * F64(4).powi(level - 1)
})

// The caution that all pools share. Its defaults are what a version 4 save means, if that isn't
// upgraded.
pub type Caution {
  pub readonly levels: Levels,
  // The clock.
  pub readonly changes: Size = 0,
  // When the level last rose from 0. An overflow that was counted before then has been worn off.
  first_overflow: Size = 0,
  // When a level was last added.
  last_overflow: Size = 0,
  // This is only for old saves, and old_saves/caution.stet looks after it.
  counted_before: Size? = none,
  // How much of an overflow all pools have worn off since the last tick.
  worn: F64 = 0.0,
}
  claim max(@first_overflow, @counted_before else 0) <= @last_overflow <= @changes

pub Caution is Json {
  levels as "level"
  version = 2
  fn upgrade(take old: CautionV4) -> Caution { from_v4(old) }
}

// One pool's part in the caution.
pub type Standing {
  // When the pool last caught up: by being opened, or by a promise or a calm claim.
  pub readonly as_of: Size,
  // If it has overflowed since, what `last_overflow` was once that had been counted.
  counted_at: Size? = none,
  // The units claimed without trouble since `as_of`. No integer type bounds this.
  calm_units: F64 = 0.0,
  // How much of an overflow those have worn off.
  worn: F64 = 0.0,
}

pub Standing is Json

pub fn Caution.new() -> Caution { Caution { levels: Levels(0) } }

pub fn Caution.level(self) -> Size { @levels.present }

// Whether this standing could be from this caution's past: no reading is ahead of the caution's,
// and a pool only counts in an overflow that began after it caught up. A save is refused otherwise.
pub fn Caution.could_have(self, standing: Standing) -> Bool {
  counted_at = standing.counted_at else return standing.as_of <= @changes
  standing.as_of < counted_at <= @last_overflow
}

pub fn Caution.clustering(self) -> F64 {
  claim 0.0 <= result <= 1e21

  clusterings[min(@level(), clusterings.size - 1)]
}

// The standing of a pool that has just been opened.
pub fn Caution.new_standing(self) -> Standing { Standing { as_of: @changes } }

// An overflow lasts in each pool until promising starts again there. All the claims before then
// come from decisions that were made without it, so they add no other level, even if they're in
// other pools, or if releases take the total back and forth over capacity.
pub fn Caution.is_overflowing(self, standing: Standing) -> Bool {
  @level() > 0 and standing.as_of < @last_overflow
}

// Whether this pool has itself overflowed during the overflow that's under way there.
pub fn Caution.has_counted(self, standing: Standing) -> Bool {
  has_overflowed = standing.counted_at is some(at) and at >= @first_overflow
  @is_overflowing(standing) and (has_overflowed or @counted_in_old_save(standing))
}

pub fn Caution.note_overflow(edit self, edit standing: Standing) {
  if @has_counted(standing) { return }
  if @is_overflowing(standing) { @levels.hold_one_more() } else { @add_level() }
  standing.counted_at = @last_overflow
}

fn Caution.add_level(edit self) {
  @pin_old_save()
  @tick()
  if @level() == 0 { @first_overflow = @changes }
  @last_overflow = @changes
  @levels.add_level()
}

// Ends any overflow that's under way in this pool, and forgets what it wore off earlier ones.
pub fn Standing.catch_up(edit self, caution: Caution) {
  if @as_of != caution.changes { self = caution.new_standing() }
}

// A risk limit of 1% expects an overflow in every 100 times that the capacity is filled, so it
// takes that long to wear one off. If overflows come any faster, the level climbs until they don't.
pub fn Caution.note_calm_claim(
  edit self,
  edit standing: Standing,
  size: Size,
  capacity: Size,
  max_risk: Risk,
) {
  if @level() == 0 or @is_overflowing(standing) { return }
  standing.catch_up(self)
  standing.calm_units += F64(size)

  // This is exactly 0 if no other pool has worn any off, so a lone pool's count isn't rounded.
  worn_by_others = @worn - standing.worn
  if standing.calm_units * max_risk >= F64(capacity) * (1.0 - worn_by_others) {
    @levels.wear_one_off()
    @tick()
  } else {
    standing.worn = standing.calm_units * max_risk / F64(capacity)
    @worn = worn_by_others + standing.worn
  }
}

// Part-done wear starts again from nothing. Each pool drops its share when it next catches up.
fn Caution.tick(edit self) {
  @changes += 1
  @worn = 0.0
}

pub proof fn levels_add_clustering(before: Caution, after: Caution) {
  claim if before.level() <= after.level() { before.clustering() <= after.clustering() }
  claim if before.level() < min(after.level(), 40) { before.clustering() < after.clustering() }
}
