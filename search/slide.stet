// Slides walls to correct the areas and to meet wishes, without changing how the walls meet.
//
// With the other walls still, the areas' cost is a parabola in one wall's position, and each wish
// is met over one range of positions. So the best position can be found exactly.

import ../request { Edge }
import ./axes { Axis, sign_of }
import ./goals { Goals, Length, Link }
import ./grid { least_gap }
import ./plan { Plan, frame_wall, is_frame }
import ./units { Steps }

// How far the moving walls may shift, and the still wall that they would then run up against.
data Limit { shift: Steps, wall: Size }

// The shifts that keep the minimum sides and any holds, and that also meet a wish if it has any
// worth.
data Range { low: Limit, high: Limit, worth: F64 = 0.0 }

// Holds the working space for a slide, so that one doesn't have to allocate.
pub type Slider {
  // The walls that move together.
  group: List<Size> = [],
  is_moving: List<Bool>,
  ranges: List<Range> = [],
  // The number of the shift that last looked at each link.
  link_visits: List<Int>,
  shift_count: Int = 0,
}

pub fn Slider.new(plan: Plan, goals: Goals) -> Slider {
  Slider {
    is_moving: List.filled(plan.wall_count(), false),
    link_visits: List.filled(goals.links.size, 0),
  }
}

const max_sweeps = 300
const settling_group = 12

// In a large plan, carrying the blocks takes many times as long as a sweep.
const max_carries = 8

// Slides every wall until there's little left to gain.
pub fn settle(edit plan: Plan, goals: Goals, sweeps: Int = max_sweeps) {
  var slider = Slider.new(plan, goals)
  for count in 0..sweeps {
    var gain = slider.sweep(edit plan, goals, settling_group)
    if count < max_carries { gain += slider.carry_blocks(edit plan, goals) }

    // A room that has been squeezed to a speck grows back by a share of its size in each sweep. So
    // at first it gains next to nothing, though there's much to gain.
    if gain < 1e-9 * goals.weights.area * least_fullness(plan, goals) { break }
  }
}

// The smallest share of its desired area that any room has.
fn least_fullness(plan: Plan, goals: Goals) -> F64 {
  var least = 1.0
  for index, room in goals.rooms {
    least = min(least, F64(plan.extent(index, :x)) * F64(plan.extent(index, :y)) / room.area)
  }

  least
}

// Slides each wall once, keeps the changes, and returns how much the cost fell.
pub fn Slider.sweep(edit self, edit plan: Plan, goals: Goals, max_group: Size) -> F64 {
  var gain = 0.0
  for wall in Edge.all.size..plan.wall_count() {
    gain += @slide(edit plan, goals, wall, max_group)
    plan.keep()
  }

  gain
}

// Slides a wall inside the frame, and returns how much the cost fell.
//
// A wall alone gets stuck against a room at its minimum, and only creeps beside a thin one. So the
// wall that held it back joins it and they slide together, and so on, up to max_group walls.
pub fn Slider.slide(edit self, edit plan: Plan, goals: Goals, wall: Size, max_group: Size) -> F64 {
  var gain = 0.0, next = wall
  while @group.size < max_group and not is_frame(next) {
    outcome = @join_and_shift(edit plan, goals, next)
    gain += outcome.gain
    next = outcome.held_by
  }

  @disband()
  gain
}

// Slides each wall together with all those that block it, however many they are, since a row of
// rooms at their minimums can only move as a whole. Keeps the changes, and returns their gain.
fn Slider.carry_blocks(edit self, edit plan: Plan, goals: Goals) -> F64 {
  var gain = 0.0, is_carried = List.filled(plan.wall_count(), false)
  for wall in Edge.all.size..plan.wall_count() {
    if is_carried[wall] { continue }
    var next = wall
    while not is_frame(next) {
      outcome = @join_and_shift(edit plan, goals, next)
      gain += outcome.gain
      if not outcome.is_blocked { break }
      next = outcome.held_by
    }

    for member in @group { is_carried[member] = true }
    @disband()
    plan.keep()
  }

  gain
}

fn Slider.disband(edit self) {
  while @group.pop() is some(member) { @is_moving[member] = false }
}

// A group is blocked if a minimum side or a wish kept it from where the areas would put it.
data Outcome { gain: F64, held_by: Size, is_blocked: Bool }

// Adds a wall to the group, and then shifts them all to the best place.
fn Slider.join_and_shift(edit self, edit plan: Plan, goals: Goals, joining: Size) -> Outcome {
  @group.push(joining)
  @is_moving[joining] = true
  axis = plan.axis_of_wall(joining)
  pull = @measure_pull(plan, goals, axis)
  @find_ranges(plan, goals, axis, pull.allowed)
  ideal = plan.snap(-pull.slope / pull.curvature)

  // The best shift is the one that's nearest to the ideal in one of the ranges.
  var best = Limit { shift: 0, wall: pull.stiffest }, best_gain = -1.0
  for index, range in @ranges {
    choice = if ideal < range.low.shift {
      range.low
    } else if ideal > range.high.shift {
      range.high
    } else {
      Limit { shift: ideal, wall: pull.stiffest }
    }

    if index > 0 and (choice.shift == ideal or choice.shift == best.shift) { continue }
    shift = F64(choice.shift)
    gain = @ranges.sum(each => each.worth * F64(Int(each.has(choice.shift)) - Int(each.has(0))))
      - goals.weights.area * shift * (2.0 * pull.slope + pull.curvature * shift)

    if gain > best_gain { (best, best_gain) = (choice, gain) }
  }

  is_blocked = best.shift != ideal
  if best_gain <= 0.0 { return Outcome { gain: 0.0, held_by: best.wall, is_blocked } }
  for wall in @group { plan.move_wall(wall, plan.position(wall) + best.shift) }
  Outcome { gain: best_gain, held_by: best.wall, is_blocked }
}

// What the rooms make of a shift. The sum of their squared relative errors in area changes by
// 2 * slope * shift + curvature * shift^2.
data Pull {
  slope: F64 = 0.0,
  curvature: F64 = 0.0,
  allowed: Range,
  // The far wall of the room whose area changes fastest.
  stiffest: Size = 0,
}

fn Slider.measure_pull(self, plan: Plan, goals: Goals, axis: Axis) -> Pull {
  extent = goals.extents[Int(axis)]
  anywhere = Range {
    low: Limit { shift: -extent, wall: 0 },
    high: Limit { shift: extent, wall: 0 },
  }

  var pull = Pull { allowed: anywhere }, fastest = 0.0
  for wall in @group {
    for edge in [axis.low, axis.high] {
      for room in plan.rooms_on(wall, edge) {
        far = plan.wall(room, edge.opposite)
        if @is_moving[far] { continue }
        rate = F64(plan.extent(room, axis.other)) / goals.rooms[room].area
        error = rate * F64(plan.extent(room, axis)) - 1.0
        pull.slope += F64(sign_of(edge)) * rate * error
        pull.curvature += rate * rate
        if rate > fastest { (fastest, pull.stiffest) = (rate, far) }
        (low, high) = (plan.wall(room, axis.low), plan.wall(room, axis.high))
        least = least_gap(plan, goals, low, high, goals.least_length(room, axis))
        @narrow(edit pull.allowed, plan, low, high, least)
      }
    }
  }

  if goals.is_revision() { @narrow_to_holds(edit pull.allowed, plan, goals, axis) }
  pull
}

fn Slider.narrow_to_holds(self, edit range: Range, plan: Plan, goals: Goals, axis: Axis) {
  for wall in @group {
    for edge in [axis.low, axis.high] {
      for room in plan.rooms_on(wall, edge) {
        // A lock holds a wall as the frame does, so no group that has this wall can move.
        if goals.is_locked(room) {
          still = Limit { shift: 0, wall: frame_wall(edge) }
          range = Range { low: still, high: still }
          return
        }

        for other in goals.beyond(room, edge) {
          far = plan.wall(other, edge.opposite)
          (low, high) = if edge == axis.high { (wall, far) } else { (far, wall) }
          @narrow(edit range, plan, low, high, least_gap(plan, goals, low, high, Length {}))
        }
      }
    }
  }
}

// Lists the allowed range, and then the part of it that meets each wish that a shift could decide.
fn Slider.find_ranges(edit self, plan: Plan, goals: Goals, axis: Axis, allowed: Range) {
  @ranges.clear()
  @ranges.push(allowed)
  @shift_count += 1
  for wall in @group {
    for edge in [axis.low, axis.high] {
      for room in plan.rooms_on(wall, edge) {
        for index in goals.rooms[room].links {
          link = goals.links[index]
          if @link_visits[index] == @shift_count { continue }
          @link_visits[index] = @shift_count
          if not plan.are_facing(link.a, link.b, axis.other) { continue }

          // This is the search's hottest code, so the usual case gets a copy of its own.
          range = if goals.is_all_on_grid {
            @range_meeting(plan, link, axis, allowed, (_, _) => link.length.on_grid)
          } else {
            @range_meeting(
              plan,
              link,
              axis,
              allowed,
              (low, high) => least_gap(plan, goals, low, high, link.length),
            )
          }

          if range.low.shift <= range.high.shift { @ranges.push(range) }
        }
      }
    }
  }
}

// Two facing rooms share enough wall if each of their ends is far enough from each of their starts.
fn Slider.range_meeting(
  self,
  plan: Plan,
  link: Link,
  axis: Axis,
  allowed: Range,
  gap: fn(Size, Size) -> Steps,
) -> Range {
  var range = Range { ..allowed, worth: link.worth }
  for first in [link.a, link.b] {
    for second in [link.a, link.b] {
      (low, high) = (plan.wall(first, axis.low), plan.wall(second, axis.high))
      @narrow(edit range, plan, low, high, gap(low, high))
    }
  }

  range
}

// Narrows a range to the shifts that leave high at least this far past low.
fn Slider.narrow(self, edit range: Range, plan: Plan, low: Size, high: Size, distance: Steps) {
  slack = plan.position(high) - plan.position(low) - distance
  if @is_moving[low] == @is_moving[high] {
    if slack < 0 { range.high.shift = range.low.shift - 1 }
  } else if @is_moving[low] {
    if slack < range.high.shift { range.high = Limit { shift: slack, wall: high } }
  } else if -slack > range.low.shift {
    range.low = Limit { shift: -slack, wall: low }
  }
}

fn Range.has(self, shift: Steps) -> Bool { @low.shift <= shift <= @high.shift }
