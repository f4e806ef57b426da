// How closely rectangles follow the sketch, whatever its origin and scale.

import ../geometry { Rect }
import ./goals { Goals }
import ./plan { Axis }

pub fn side_of(rect: Rect, axis: Axis) -> Int {
  if axis is :x { rect.width() } else { rect.height() }
}

fn middle_of(rect: Rect, axis: Axis) -> F64 {
  F64(if axis is :x { rect.left + rect.right } else { rect.top + rect.bottom }) / 2.0
}

// Whether some origin, and one scale for both axes, put each point within this distance of its
// rectangle's middle, both across and down.
pub fn is_within(goals: Goals, rects: [Rect], distance: F64) -> Bool {
  // Each pair of points allows one range of scales.
  var least = 0.0, most = F64.infinity()
  for axis in Axis.all {
    for a in 0..rects.size {
      for b in 0..rects.size {
        sketched = goals.place(b, axis) - goals.place(a, axis)
        if sketched < 0.0 { continue }
        apart = middle_of(rects[b], axis) - middle_of(rects[a], axis)
        if sketched > 0.0 {
          least = max(least, (apart - 2.0 * distance) / sketched)
          most = min(most, (apart + 2.0 * distance) / sketched)
          if least > most { return false }
        } else if apart > 2.0 * distance {
          return false
        }
      }
    }
  }

  true
}

// Whether each rectangle holds its own point, once the sketch is stretched to fit them.
pub fn holds_points(goals: Goals, rects: [Rect]) -> Bool {
  for axis in Axis.all {
    ruler = best_ruler(goals, rects, axis)
    for room, rect in rects {
      error = goals.place(room, axis) - ruler.place_of(middle_of(rect, axis))
      if 2.0 * error.abs() >= ruler.scale * F64(side_of(rect, axis)) { return false }
    }
  }

  true
}

// Grows with the points' distances from their rectangles' middles, once the sketch is stretched to
// fit them. The power is high, since a rough sketch has many small errors but no large one.
pub fn misfit(goals: Goals, rects: [Rect]) -> F64 {
  var total = 0.0
  for axis in Axis.all {
    ruler = best_ruler(goals, rects, axis)
    for room, rect in rects {
      total += (goals.place(room, axis) - ruler.place_of(middle_of(rect, axis))).powi(6)
    }
  }

  total
}

// Turns a position in the frame into a place in the sketch, on one axis.
data Ruler { origin: F64, scale: F64 }

fn Ruler.place_of(self, position: F64) -> F64 { @origin + @scale * position }

// Fits a ruler by least squares. It never mirrors the sketch.
fn best_ruler(goals: Goals, rects: [Rect], axis: Axis) -> Ruler {
  count = F64(rects.size)
  mean = rects.sum(rect => middle_of(rect, axis)) / count
  var places = 0.0, covariance = 0.0, variance = 0.0
  for room, rect in rects {
    offset = middle_of(rect, axis) - mean
    places += goals.place(room, axis)
    covariance += offset * goals.place(room, axis)
    variance += offset * offset
  }

  scale = if covariance > 0.0 { covariance / variance } else { 0.0 }
  Ruler { origin: places / count - scale * mean, scale }
}
