// Runs the steps of a ticket's case straight through, and again with a restart after each.
import json
import overcommit { Adviser, Outcome, Policy, PromiseId, Units }
import ./hall { taught }

pub const start = Moment.epoch()
pub const policy = Policy { capacity: 100, max_promised: 1000, max_risk: 0.01, min_history: 30 }

// A season of events, which may be restarted after each change.
pub type Season { pub adviser: Adviser, restarts: Bool }

pub fn Season.new(records: [(Size, Outcome, Duration)]) -> Season {
  var season = Season { adviser: taught(records), restarts: each(false, true) }
  season.restart()
  season
}

pub fn Season.with_the_records() -> Season { Season([(500, :claimed, 24h), (500, :lapsed, 24h)]) }

pub fn Season.restart(edit self) {
  if not @restarts { return }
  restored = json.decode<Adviser>(json.encode(@adviser))
  expect restored == @adviser
  @adviser = restored
}

pub fn Season.open(edit self, name: Str, capacity: Size = 100) {
  @adviser.open_pool(name, Policy { ..policy, capacity })
  @restart()
}

pub fn Season.make(
  edit self,
  name: Str,
  count: Size,
  now: Moment = start,
  size: Units = 1,
) -> List<PromiseId> {
  ids = @adviser.promise_many_in(name, "guest", size, count, now)
  @restart()
  ids
}

pub fn Season.resize(edit self, ids: [PromiseId], size: Units, now: Moment) {
  for id in ids {
    @adviser.resize(id, size, now)
    @restart()
  }
}

pub fn Season.settle(edit self, ids: [PromiseId], outcome: Outcome, now: Moment) {
  for id in ids { @adviser.settle(id, outcome, now) }
  @restart()
}

pub fn Season.close(edit self, name: Str, now: Moment) -> List<PromiseId> {
  still_open = @adviser.close_pool(name, now)
  @restart()
  still_open
}

pub fn Season.room(self, name: Str, now: Moment = start) -> Size {
  @adviser.room_in(name, "guest", 1, now)
}

pub fn Season.own_room(self, now: Moment = start) -> Size { @adviser.room("guest", 1, now) }
