// Runs a test's steps straight through, and again with the adviser saved and restored after each.
import crc
import json
import overcommit { Adviser, Outcome, Policy, PromiseId, Units }
import ./hall { day, policy, start, taught, the_records }

// A season of events, which may be restarted after each change.
pub type Season {
  pub adviser: Adviser,
  restarts: Bool,
  // A checksum of the text that the adviser saves as, after every step so far. If a test finds
  // that it has changed, so has what users' files hold.
  pub readonly saved_text: u32 = 0,
}

pub fn Season.new(records: [(Size, Outcome, Duration)]) -> Season {
  var season = Season { adviser: taught(records), restarts: each(false, true) }
  season.restart()
  season
}

pub fn Season.with_the_records() -> Season { Season(the_records) }

pub fn Season.restart(edit self) {
  saved = json.encode(@adviser)
  @saved_text = crc.crc32(@saved_text, saved)
  if not @restarts { return }
  restored = json.decode<Adviser>(saved)
  expect restored == @adviser
  @adviser = restored
}

pub fn Season.set_own_policy(edit self, limits: Policy) {
  @adviser.set_policy(limits)
  @restart()
}

pub fn Season.open(edit self, name: Str, capacity: Size = 100) {
  @adviser.open_pool(name, Policy { ..policy, capacity })
  @restart()
}

pub fn Season.make(
  edit self,
  name: Str,
  count: Size,
  now: Moment = start,
  size: Units = 1,
) -> List<PromiseId> {
  ids = @adviser.promise_many_in(name, "guest", size, count, now)
  @restart()
  ids
}

pub fn Season.make_own(edit self, count: Size, size: Units = 1) -> List<PromiseId> {
  ids = @adviser.promise_many("guest", size, count, start)
  @restart()
  ids
}

pub fn Season.resize(edit self, ids: [PromiseId], size: Units, now: Moment) {
  for id in ids {
    @adviser.resize(id, size, now)
    @restart()
  }
}

pub fn Season.settle(edit self, ids: [PromiseId], outcome: Outcome, now: Moment) {
  for id in ids { @adviser.settle(id, outcome, now) }
  @restart()
}

pub fn Season.claim_and_release(edit self, id: PromiseId, now: Moment = start) {
  @restart()
  @settle([id], :claimed, now)
  @adviser.release(id)
  @restart()
}

pub fn Season.close(edit self, name: Str, now: Moment) -> List<PromiseId> {
  still_open = @adviser.close_pool(name, now)
  @restart()
  still_open
}

pub fn Season.room(self, name: Str, now: Moment = start) -> Size {
  @adviser.room_in(name, "guest", 1, now)
}

pub fn Season.own_room(self, now: Moment = start) -> Size { @adviser.room("guest", 1, now) }

// Runs this many more small events that are full and don't overflow, and returns the caution level.
pub fn Season.level_after(edit self, calm_pools: Size) -> Size {
  for _ in 0..calm_pools {
    @open("calm", 10)
    ids = @adviser.promise_many_in("calm", "member", 1, 10, start)
    @restart()
    @settle(ids, :claimed, start + day)
    _ = @close("calm", start + day)
  }

  @adviser.caution()
}
