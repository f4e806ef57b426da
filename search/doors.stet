// Slides a floor's walls onto the grid. No door is given up for the areas, and no room leaves its
// place in its row.

import random { Rng }
import ../geometry { Rect }
import ./bands { Bands }
import ./fit { fit_within }
import ./floor { Floor }
import ./goals { Goals }
import ./grid { needs_no_rounding, round_to_grid }
import ./slide { settle }

// Returns none if the grid has no room for the floor's minimum sides and doors.
pub fn floor_on_grid(goals: Goals, floor: Floor, edit rng: Rng) -> List<Rect>? {
  if needs_no_rounding(goals, floor.rects) { return floor.rects }
  for is_thrifty in [false, true] {
    widened = with_doors(goals, floor.bands, is_thrifty)
    var plan = floor.bands.plan(goals)
    if not fit_within(edit plan, widened, edit rng, rounds: 0, may_unpin: false) { continue }
    settle(edit plan, widened)
    round_to_grid(edit plan, widened)
    settle(edit plan, widened)
    return plan.rects()
  }

  none
}

// Makes each room wide enough for its wishes with corridors, or if thrifty, for the shortest. A
// corridor runs the whole length, so that's all that they need.
fn with_doors(goals: Goals, bands: Bands, is_thrifty: Bool) -> Goals {
  corridors = Set.of(bands.rooms.filter(band => band.size == 1).map(band => band[0]))
  var widened = copy goals
  for index, edit room in widened.rooms {
    links = room.links.map(each => goals.links[each])
    doors = links.filter(link => corridors.has(link.other(index)))
    door = doors.min_by(link => if is_thrifty { link.length.exact } else { -link.length.exact })
      else continue
    edit least = room.least[Int(bands.along)]
    if least.exact < door.length.exact { least = door.length }
  }

  widened
}
