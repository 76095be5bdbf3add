// A lapse is dated at the time that's given for it, and README.md says to give its deadline.
import ./season { Season, start }

const day = 24h

test "lapses that are dated after their deadline overbook the next event, as README.md warns" {
  (lapsed_on, room) = each((7, 0), (8, 101))
  var season = Season([])
  season.open("mon")
  ids = season.make("mon", 100)
  season.settle(ids[..60], :claimed, start + 7 * day)
  if each(false, true) { season.settle(ids[60..], :lapsed, start + lapsed_on * day) }
  _ = season.close("mon", start + lapsed_on * day)

  on_sale = start + 10 * day
  season.open("tue")
  _ = season.make("tue", 125, on_sale)
  expect season.room("tue", on_sale + 7 * day + 12h) == room
}
