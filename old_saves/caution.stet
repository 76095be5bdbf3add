// Makes today's caution from what versions 1 to 4 saved. old_saves.stet lists the versions.

part of caution

pub fn from_v3(saved: CautionV3, policy: Policy) -> (Caution, Standing) {
  claim result.0.level() == saved.level
  claim result.0.is_overflowing(result.1) == saved.is_overflowing

  // A whole level or more means that the policy has changed since. The units are then left for the
  // pool's next claim to weigh.
  share = saved.calm_units * policy.max_risk / F64(policy.capacity)
  worn = if share < 1.0 { share } else { 0.0 }
  as_of = if saved.is_overflowing { 0 } else { 1 }
  standing = Standing { as_of, calm_units: saved.calm_units, worn }
  (Caution { levels: Levels(saved.level), changes: 1, last_overflow: 1, worn }, standing)
}

fn from_v4(saved: CautionV4) -> Caution {
  Caution {
    levels: Levels(saved.level),
    changes: saved.changes,
    last_overflow: saved.last_overflow,
    worn: saved.worn,
  }
}
