// Counts the overflows that haven't worn off yet, by the level of caution that holds them.

import ./old_saves { SavedLevels }

// Each level holds one overflow, and `extra` has any more that it holds.
pub type Levels { pub readonly present: Size, extra: Map<Size, Extra> }
  claim every level, _ in @extra { 1 <= level <= @present }

type Extra = Size where it >= 1

// Levels as they're saved, before they've been checked.
pub data Held { present: Size, extra: Map<Size, Extra> }

pub Levels is StandIn {
  fn stand_in(self) -> SavedLevels { :latest(Held { present: @present, extra: @extra }) }

  rejection = "can only hold overflows from level 1 to the present one"

  fn from_stand_in(take saved: SavedLevels) -> Levels? {
    held = saved.into_held()
    if not held.extra.all((level, _) => 1 <= level <= held.present) { return none }
    Levels { present: held.present, extra: held.extra }
  }
}

// This many levels, of one overflow each.
pub fn Levels.new(present: Size) -> Levels { Levels { present, extra: Map() } }

pub spec fn Levels.overflows(self) -> Int { @present + @extra.values().sum() }

pub fn Levels.add_level(edit self) { @present += 1 }

pub fn Levels.hold_one_more(edit self) {
  proved require @present > 0
  claim @present == old @present and @overflows() == (old self).overflows() + 1

  @extra[@present] = (@extra.get(@present) else 0) + 1
}

pub fn Levels.wear_one_off(edit self) {
  proved require @present > 0
  claim 0 <= old @present - @present <= 1 and @overflows() == (old self).overflows() - 1

  if @extra.swap_remove(@present) is some(extra) {
    if extra > 1 { @extra[@present] = extra - 1 }
  } else {
    @present -= 1
  }
}
