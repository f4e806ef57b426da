// What a plan costs, kept up to date by looking only at the rooms that a move changed.

import ./axes { Axis }
import ./goals { Goals, Link }
import ./grid { least_gap }
import ./plan { Plan }
import ./units { Steps }

// The cost of each room or each link, and the new costs that a move would give some of them.
type Costs { kept: List<F64>, proposed: List<(Size, F64)> = [], is_proposed: List<Bool> }

pub type Score {
  // Each room's center in the first plan, which stands for its place in the sketch. In a
  // revision, its hold says where that is.
  homes: List<[F64; 2]>,
  usual_extent: F64,
  // How much more a wish costs if its rooms are far apart, as a share of its worth. This leads the
  // search toward a wish that no single move could meet.
  attraction: F64 = 0.0,
  // A wish that's worth less than this costs as much as if it were worth this.
  least_worth: F64 = 0.0,
  rooms: Costs,
  links: Costs,
}

pub fn Score.new(first: Plan, goals: Goals) -> Score {
  Score {
    homes: List.filled_by(first.room_count(), room => if goals.is_revision() {
      goals.holds[room].home
    } else {
      center(first, room)
    }),
    usual_extent: (F64(goals.extents[0]) * F64(goals.extents[1]) / F64(first.room_count())).sqrt(),
    rooms: Costs.new(goals.rooms.size),
    links: Costs.new(goals.links.size),
  }
}

// Works out every cost again, and returns their total.
pub fn Score.reset(
  edit self,
  plan: Plan,
  goals: Goals,
  attraction: F64,
  least_worth: F64 = 0.0,
) -> F64 {
  @attraction = attraction
  @least_worth = least_worth
  for room in 0..goals.rooms.size { @rooms.kept[room] = @room_cost(plan, goals, room) }
  for index, link in goals.links { @links.kept[index] = @link_cost(plan, goals, link) }
  @rooms.kept.sum() + @links.kept.sum()
}

// How much a plan's changes have added to its cost.
pub data Rise {
  total: F64,
  // The part of it that's in the rooms, which sliding the walls may yet win back.
  in_rooms: F64,
}

pub fn Score.rise(edit self, plan: Plan, goals: Goals) -> Rise {
  @rooms.forget()
  @links.forget()
  for change in plan.changes {
    match change {
      :attached(room, _, _) => @rescore(plan, goals, room)
      :moved(wall, _) => {
        axis = plan.axis_of_wall(wall)
        for edge in [axis.low, axis.high] {
          for room in plan.rooms_on(wall, edge) { @rescore(plan, goals, room) }
        }
      }
    }
  }

  in_rooms = @rooms.rise()
  Rise { total: in_rooms + @links.rise(), in_rooms }
}

// Keeps the costs that the last call of rise found.
pub fn Score.keep(edit self) {
  @rooms.keep()
  @links.keep()
}

pub fn Score.room_costs(self) -> [F64] { @rooms.kept }

pub fn Score.is_met(self, link: Size) -> Bool { @links.kept[link] == 0.0 }

fn Score.rescore(edit self, plan: Plan, goals: Goals, room: Size) {
  if @rooms.is_proposed[room] { return }
  @rooms.propose(room, @room_cost(plan, goals, room))
  for index in goals.rooms[room].links {
    if not @links.is_proposed[index] {
      @links.propose(index, @link_cost(plan, goals, goals.links[index]))
    }
  }
}

fn Score.room_cost(self, plan: Plan, goals: Goals, room: Size) -> F64 {
  (width, height) = (F64(plan.extent(room, :x)), F64(plan.extent(room, :y)))
  [x, y] = center(plan, room)
  [home_x, home_y] = @homes[room]
  error = width * height / goals.rooms[room].area - 1.0
  drift = ((x - home_x).powi(2) + (y - home_y).powi(2)).sqrt() / @usual_extent
  pull = if goals.is_revision() { goals.holds[room].pull } else { 1.0 }
  goals.weights.area * error.powi(2)
    + goals.weights.sketch * pull * (1.0 + drift).ln()
    + goals.weights.shape * (width / height).ln().powi(2)
}

inline fn Score.link_cost(self, plan: Plan, goals: Goals, link: Link) -> F64 {
  (across, down) = (plan.overlap(link.a, link.b, :x), plan.overlap(link.a, link.b, :y))
  length = if goals.is_all_on_grid {
    link.length.on_grid
  } else {
    length_needed(plan, goals, link, if across > down { :x } else { :y })
  }

  // Two rooms can't overlap on both axes, so this is 0 only if they share enough wall.
  distance = F64(-min(across, down) + max(length - max(across, down), 0))
  if distance == 0.0 { return 0.0 }
  max(link.worth, @least_worth) * (1.0 + @attraction * distance / (distance + @usual_extent))
}

// How far a link's rooms have to run side by side, for it to be met on the grid.
fn length_needed(plan: Plan, goals: Goals, link: Link, axis: Axis) -> Steps {
  Link { a, b, length, .. } = link
  last_in = if plan.side(a, axis.low) > plan.side(b, axis.low) { a } else { b }
  first_out = if plan.side(a, axis.high) < plan.side(b, axis.high) { a } else { b }
  least_gap(plan, goals, plan.wall(last_in, axis.low), plan.wall(first_out, axis.high), length)
}

fn center(plan: Plan, room: Size) -> [F64; 2] {
  x = F64(plan.side(room, :left) + plan.side(room, :right)) / 2.0
  y = F64(plan.side(room, :top) + plan.side(room, :bottom)) / 2.0
  [x, y]
}

fn Costs.new(count: Size) -> Costs {
  Costs { kept: List.filled(count, 0.0), is_proposed: List.filled(count, false) }
}

fn Costs.propose(edit self, index: Size, cost: F64) {
  @proposed.push((index, cost))
  @is_proposed[index] = true
}

fn Costs.rise(self) -> F64 { @proposed.sum(((index, cost)) => cost - @kept[index]) }

fn Costs.keep(edit self) {
  for (index, cost) in @proposed { @kept[index] = cost }
}

fn Costs.forget(edit self) {
  while @proposed.pop() is some((index, _)) { @is_proposed[index] = false }
}
