// The room ahead of the tape: to its estimated end, or to the brim of the reel that winds on if
// that's nearer.

import ../units { Direction }
import ./motion { Approach, Distance, endless }
import ./pack { Ends, Pack }
import ./place { Place }
import ./servo { Sign }

// The way to where the tape is parked, and to the farthest that it could go. Until `is_known`,
// they're estimated to be shorter than they are.
pub data Room { parking: Approach = Approach {}, end: Distance = endless, is_known: Bool = false }

pub fn Room.ahead(left: Pack, right: Pack, place: Place, direction: Direction) -> Room {
  if direction is :forward { between(left, right, place) } else { between(right, left, -place) }
}

// `wound` is the tape that the filling reel has wound on.
fn between(paying: Pack, filling: Pack, wound: Place) -> Room {
  to_end = if paying.ends is some(ends) { way_to(ends, -wound, -1) } else { Room {} }
  brim = filling.brim else return to_end
  to_end.nearer(way_to(brim, wound, 1))
}

// For a reel that has this much wound on, and that winds on or pays out as `way` is 1 or -1.
fn way_to(ends: Ends, wound: Place, way: Sign) -> Room {
  parking = Approach { distance: way * (ends.parking - wound), sure_share: ends.sure_share }
  Room { parking, end: way * (ends.end - wound), is_known: ends.is_known }
}

// Either could turn out nearer than it seems, so the approach is as gentle as both need.
fn Room.nearer(self, other: Room) -> Room {
  first = if @parking.distance <= other.parking.distance { self } else { other }
  sure_share = min(@parking.sure_share, other.parking.sure_share)
  Room {
    parking: Approach { distance: first.parking.distance, sure_share },
    end: min(@end, other.end),
    is_known: first.is_known,
  }
}
