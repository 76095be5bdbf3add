// Makes today's caution from what versions 1 to 4 saved. old_saves.stet lists the versions.

part of caution

pub fn from_v3(saved: CautionV3, policy: Policy) -> (Caution, Standing) {
  claim result.0.level() == saved.level
  claim result.0.is_overflowing(result.1) == saved.is_overflowing

  // A whole level or more means that the policy has changed since. The units are then left for the
  // pool's next claim to weigh.
  share = saved.calm_units * policy.max_risk / F64(policy.capacity)
  worn = if share < 1.0 { share } else { 0.0 }
  as_of = if saved.is_overflowing { 0 } else { 1 }
  standing = Standing { as_of, calm_units: saved.calm_units, worn }
  (Caution { levels: Levels(saved.level), changes: 1, last_overflow: 1, worn }, standing)
}

fn from_v4(saved: CautionV4) -> Caution {
  Caution {
    levels: Levels(saved.level),
    changes: saved.changes,
    last_overflow: saved.last_overflow,
    worn: saved.worn,
  }
}

// Those saves don't say which pools had counted, so every pool where an overflow was under way is
// taken to have. Those are the pools that haven't caught up since the save's `last_overflow`.
fn Caution.counted_in_old_save(self, standing: Standing) -> Bool {
  standing.as_of < @last_overflow_of_old_save()
}

// This is 0, which no pool is from before, in an adviser that didn't come from an old save.
fn Caution.last_overflow_of_old_save(self) -> Size { @counted_before else @last_overflow }

// Keeps that reading, just before a new level moves `last_overflow` on. At level 0 it's dropped,
// since the save's overflows have all been worn off.
fn Caution.pin_old_save(edit self) {
  @counted_before = if @level() == 0 { 0 } else { @last_overflow_of_old_save() }
}
