// Improves a plan by simulated annealing. Each try makes a move, slides the walls near it, and
// keeps or undoes the result. No try that's kept breaks a pin or a minimum side.

import random { Rng }
import ../request { Edge }
import ./goals { Goals }
import ./grid { round_to_grid }
import ./moves { Move, allowed_rise, apply, flouts_holds, keeps_pins, random_edge, random_move }
import ./plan { Plan, is_frame }
import ./push { push_apart }
import ./score { Score }
import ./slide { Slider, settle }
import ./strays { keeps_ends }

// The numbers in this file were tuned on test/support/planted.stet's requests. Many short cycles
// did better than one long one. Mild ones suit a good sketch, and hot ones rescue a poor one.
const fine_cycles = 8
const grid_cycles = 4
const rounds_per_cycle = 10
const mild_heat = 0.4
const high_heat = 1.0

// Heat that suits the usual wish would drown out one that's much lighter. So in the first few
// cycles, a light wish starts out worth as much as the usual one, and sinks back as they cool. The
// rest go by the true weights, or light wishes could crowd out heavy ones.
const lifted_cycles = 2

// A move disturbs several rooms, so it takes a few times one room's cost to get out of a rut.
const room_heat = 8.0

// A try whose first move breaks a pin or a minimum side proposes up to this many in all.
const max_moves = 8

// A try slides the walls of the rooms that it touched, up to this many times.
const max_passes = 4

// A slide that gains this much touches the rooms on its wall too, unless they're so many that each
// barely changed.
const notable_gain = 0.05
const few_rooms = 3

// Polishing takes one part in this many of the effort. It's done to several plans, and in a large
// one, settling each in full would take longer than annealing.
const polish_share = 80
const sweeps_before_polish = 4
const sweeps_after_polish = 20

type Search {
  plan: Plan,
  score: Score,
  slider: Slider,
  rng: Rng,
  // The rooms and the walls that the current try is working on.
  touched: List<Size> = [],
  walls: List<Size> = [],
}

// Returns the cheapest plan that it finds, on the grid. The plan that it's given has to have its
// minimum sides.
pub fn improve(take plan: Plan, goals: Goals, take score: Score, take rng: Rng) -> Plan {
  var search = Search { slider: Slider.new(plan, goals), plan, score, rng }
  _ = search.review(goals)
  usual_cost = search.usual_cost(goals)
  search.anneal(goals, fine_cycles, usual_cost)

  // If the rooms are only a few cells across, rounding spoils their areas, and other shapes may
  // suit them better.
  round_to_grid(edit search.plan, goals)
  search.anneal(goals, grid_cycles, usual_cost)
  search.plan
}

// Gives each loose room of a revision a few tries with no heat, and returns the plan with its cost.
// Heat would scatter those rooms before they had found the best of the places near their points.
pub fn polish(take plan: Plan, goals: Goals, edit rng: Rng) -> (Plan, F64) {
  settle(edit plan, goals, sweeps_before_polish)
  var search = Search { slider: Slider.new(plan, goals), score: Score.new(plan, goals), plan, rng }
  _ = search.review(goals)
  for _ in 0..goals.effort.ceil_div(polish_share) {
    for room, hold in goals.holds {
      if hold.given is none { search.try_move(goals, room, temperature: 0.0) }
    }
  }

  settle(edit search.plan, goals, sweeps_after_polish)
  cost = search.review(goals)
  rng = search.rng
  (search.plan, cost)
}

// Starts each cycle from the best plan so far, and ends with the best of all.
fn Search.anneal(edit self, goals: Goals, cycles: Int, usual_cost: F64) {
  var best_cost = @review(goals), best = @plan
  all_rounds = (fine_cycles + grid_cycles) * rounds_per_cycle
  tries = (goals.effort * goals.rooms.size).ceil_div(all_rounds)
  for cycle in 0..cycles {
    hottest = usual_cost * if cycle % 2 == 0 { mild_heat } else { high_heat }
    lift = if cycle < lifted_cycles { usual_worth(goals) } else { 0.0 }
    for rounds_left in reverse 0..rounds_per_cycle {
      warmth = F64(rounds_left) / F64(rounds_per_cycle - 1)
      _ = @score.reset(@plan, goals, attraction: warmth, least_worth: lift * warmth)
      for _ in 0..tries {
        @try_move(goals, @rng.below(goals.rooms.size), hottest * warmth.pow(1.5))
      }

      cost = @review(goals)
      if cost < best_cost { (best, best_cost) = (copy @plan, cost) }
    }

    @plan = copy best
  }

  settle(edit @plan, goals)
}

// The scale for temperatures, which is what's usually at stake in a move. It goes by medians, so
// that one very heavy wish or one hopeless room doesn't drown out the rest.
fn Search.usual_cost(self, goals: Goals) -> F64 {
  for_rooms = goals.weights.sketch + room_heat * median(@score.room_costs())
  max(for_rooms, usual_worth(goals))
}

fn usual_worth(goals: Goals) -> F64 {
  if goals.links.is_empty() { 0.0 } else { median(goals.links.map(link => link.worth)) }
}

fn median(values: [F64]) -> F64 { values.sorted()[values.size / 2] }

// Spreads the errors that the tries have left across the whole frame, and returns the true cost.
fn Search.review(edit self, goals: Goals) -> F64 {
  _ = @slider.sweep(edit @plan, goals, max_group: 4)
  @score.reset(@plan, goals, attraction: 0.0)
}

fn Search.try_move(edit self, goals: Goals, room: Size, temperature: F64) {
  if @make(goals, room) and @recovers(goals, allowed_rise(temperature, edit @rng)) {
    @plan.keep()
    @score.keep()
  } else {
    @plan.undo()
  }
}

// Picks a move that involves this room's neighbors, or takes it toward one that it wishes for.
fn Search.propose(edit self, goals: Goals, room: Size) -> Move {
  var near = room
  if @rng.choice(goals.rooms[room].links) is some(index)
      and @rng.chance(if @score.is_met(index) { 0.3 } else { 0.6 }) {
    near = goals.links[index].other(room)
    if @rng.chance(0.3) { return random_move(room, near, edit @rng) }
  }

  other = @rng.choice(@plan.rooms_beyond(near, random_edge(edit @rng))) else near
  random_move(room, other, edit @rng)
}

// Makes a move, and returns false if it can't keep the pins and the minimum sides. Every way to a
// better plan may go through one that breaks them, so it first tries to mend that by moving more of
// the rooms that it touched.
fn Search.make(edit self, goals: Goals, first: Size) -> Bool {
  @touched.clear()
  for _ in 0..max_moves {
    room = @rng.choice(@touched) else first
    move = @propose(goals, room)
    unmoved = @plan.changes.size
    if not apply(edit @plan, goals, move, edit @rng) or flouts_holds(@plan, goals) {
      @plan.undo(leave: unmoved)
      if @touched.is_empty() { return false }
      continue
    }

    for change in @plan.changes {
      if change is :attached(each, _, _) { @touched.push_unique(each) }
    }

    unpushed = @plan.changes.size
    if keeps_pins(@plan, goals)
        and push_apart(edit @plan, goals, @touched, edit @rng)
        and keeps_ends(@plan, goals.strays) {
      return true
    }

    @plan.undo(leave: unpushed)
  }

  false
}

// Slides the walls around a move, and says whether that brings its cost within what's allowed.
fn Search.recovers(edit self, goals: Goals, allowed: F64) -> Bool {
  for _ in 0..max_passes {
    @slide_touched(goals)
    rise = @score.rise(@plan, goals)
    if rise.total <= allowed { return true }
    if rise.total - max(rise.in_rooms, 0.0) > allowed { return false }
  }

  false
}

fn Search.slide_touched(edit self, goals: Goals) {
  @walls.clear()
  for room in @touched {
    for edge in Edge.all {
      wall = @plan.wall(room, edge)
      if not is_frame(wall) { @walls.push_unique(wall) }
    }
  }

  for wall in @walls {
    if @slider.slide(edit @plan, goals, wall, max_group: 1) < notable_gain { continue }
    axis = @plan.axis_of_wall(wall)
    for edge in [axis.low, axis.high] {
      rooms = @plan.rooms_on(wall, edge)
      if rooms.size > few_rooms { continue }
      for room in rooms { @touched.push_unique(room) }
    }
  }
}
