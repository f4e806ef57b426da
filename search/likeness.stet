// How closely rectangles follow the sketch, whatever its origin and scale. Distances in the frame
// are in units.

import ../geometry { Rect }
import ./axes { Axis, extent_of }
import ./bands { Bands }
import ./goals { Goals }
import ./judge { Tolerance }
import ./units { to_units }

// How far a point may be from its room's middle, as a share of the narrowest room's width.
const roughness = 0.2

// Most sketches of a few rooms can be stretched to look like a floor. A row this long is no
// accident.
const telling_row = 5

// How a sketch shows some bands, going by its points alone.
pub type Likeness =
  // Each point is near its room's middle.
  | as_drawn
  // It would be, if the areas were a little different, as from rounding.
  | as_rounded
  // The scale may differ across and down, but the sketch is telling.
  | as_stretched
  // Each point would be near its room's middle, if the areas were off by a rough tolerance.
  | roughly
  | unlike

// The rectangles are the ones that the bands get from their areas.
pub fn likeness_of(goals: Goals, bands: Bands, rects: [Rect]) -> Likeness {
  narrowest = rects.map(rect => extent_of(rect, bands.along)).min() else panic("there's an item")

  // A middle that's between two whole units has to be sketched at one of them.
  distance = roughness * F64(to_units(narrowest)) + 0.5
  if is_within(goals, rects, distance) { return :as_drawn }
  if is_within(goals, rects, distance, Tolerance.rounding.limit()) { return :as_rounded }
  if is_telling(goals, bands, rects) { return :as_stretched }
  if is_within(goals, rects, distance, Tolerance.rough.limit()) { :roughly } else { :unlike }
}

// Whether the bands have a long row, and each room holds its point.
pub fn is_telling(goals: Goals, bands: Bands, rects: [Rect]) -> Bool {
  bands.rooms.any(band => band.size >= telling_row) and holds_points(goals, rects)
}

fn middle_of(rect: Rect, axis: Axis) -> F64 {
  F64(if axis is :x { rect.left + rect.right } else { rect.top + rect.bottom }) / 2.0
}

// Whether some origin, and one scale for both axes, put each point within this distance of its
// rectangle's middle, both across and down. The rectangles are rows of true areas, and the sketch
// may be of ones that are off by up to share_off.
fn is_within(goals: Goals, rects: [Rect], distance: F64, share_off: F64 = 0.0) -> Bool {
  // Each pair of points allows one range of scales.
  var least = 0.0, most = F64.infinity()
  for axis in Axis.all {
    leeways = rects.map(rect => distance + drift(goals, middle_of(rect, axis), axis, share_off))
    for a in 0..rects.size {
      for b in 0..rects.size {
        sketched = goals.place(b, axis) - goals.place(a, axis)
        if sketched < 0.0 { continue }
        apart = middle_of(rects[b], axis) - middle_of(rects[a], axis)
        leeway = leeways[a] + leeways[b]
        if sketched > 0.0 {
          least = max(least, (apart - leeway) / sketched)
          most = min(most, (apart + leeway) / sketched)
          if least > most { return false }
        } else if apart > leeway {
          return false
        }
      }
    }
  }

  true
}

// How far a place moves, if all that's before it grows by this share and the rest shrinks by it.
fn drift(goals: Goals, place: F64, axis: Axis, share: F64) -> F64 {
  extent = F64(goals.extent_in_units(axis))
  2.0 * share / (1.0 - share) * place * (extent - place) / extent
}

// Whether each rectangle holds its own point, once the sketch is stretched to fit them.
fn holds_points(goals: Goals, rects: [Rect]) -> Bool {
  for axis in Axis.all {
    trend = Trend.new(goals, rects, axis)
    scale = scale_of([trend])
    for room, rect in rects {
      error = trend.error(goals.place(room, axis), middle_of(rect, axis), scale)
      if 2.0 * error.abs() >= scale * F64(to_units(extent_of(rect, axis))) { return false }
    }
  }

  true
}

// Grows with the points' distances from their rectangles' middles, once the sketch is scaled to fit
// them. The power is high, since a rough sketch has many small errors but no large one.
pub fn misfit(goals: Goals, rects: [Rect], may_stretch: Bool = true) -> F64 {
  trends = [Trend.new(goals, rects, :x), Trend.new(goals, rects, :y)]
  var total = 0.0
  for axis in Axis.all {
    trend = trends[Int(axis)]
    scale = if may_stretch { scale_of([trend]) } else { scale_of(trends) }
    for room, rect in rects {
      total += trend.error(goals.place(room, axis), middle_of(rect, axis), scale).powi(6)
    }
  }

  total
}

// How the places in the sketch go with the rectangles' middles, on one axis.
data Trend { mean_place: F64, mean_middle: F64, covariance: F64, variance: F64 }

fn Trend.new(goals: Goals, rects: [Rect], axis: Axis) -> Trend {
  count = F64(rects.size)
  mean_middle = rects.sum(rect => middle_of(rect, axis)) / count
  var places = 0.0, covariance = 0.0, variance = 0.0
  for room, rect in rects {
    offset = middle_of(rect, axis) - mean_middle
    places += goals.place(room, axis)
    covariance += offset * goals.place(room, axis)
    variance += offset * offset
  }

  Trend { mean_place: places / count, mean_middle, covariance, variance }
}

// How far a place in the sketch is from where this middle would be drawn.
fn Trend.error(self, place: F64, middle: F64, scale: F64) -> F64 {
  place - @mean_place - scale * (middle - @mean_middle)
}

// The sketch's units for each of the frame's, by least squares. It never mirrors the sketch.
fn scale_of(trends: [Trend]) -> F64 {
  covariance = trends.sum(trend => trend.covariance)
  if covariance > 0.0 { covariance / trends.sum(trend => trend.variance) } else { 0.0 }
}
