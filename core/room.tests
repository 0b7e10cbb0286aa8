import ../deck { Deck }
import ./gauge { Lap }

// A reel of 50 mm that has just turned once, and is back where it was loaded.
fn measured_pack(full: Int?) -> Pack {
  var pack = Pack.new(28_000, full)
  pack.add_lap(Deck {}, Lap { radius: 50_000, length: 314_159_265, counts: 16_384, wound: 0 })
  pack
}

test "there's no limit until a reel has been measured" {
  expect Room.ahead(Pack.new(28_000), Pack.new(28_000, 60_000), 0, each(Direction.all)) == Room {}
}

test "the room is to the end or to a full reel, whichever is nearer, and is alike either way" {
  unlimited = measured_pack(full: none)
  (full, is_nearer) = each((52_000, true), (85_000, false))
  limited = measured_pack(full)
  room = Room.ahead(unlimited, limited, 1000, :forward)
  to_end = Room.ahead(unlimited, unlimited, 1000, :forward)
  expect if is_nearer { room.end < to_end.end } else { room == to_end }
  expect 0 < room.parking.distance < room.end
  expect Room.ahead(limited, unlimited, -1000, :backward) == room
}
