// The two units of length, and the only code that converts between them.
//
// The caller's types, such as Rect and Frame, are in whole units. The search works in steps, which
// are much finer, or small corrections would be rounded away before they could add up. So every
// length and area in this folder is in steps, unless its type, its name or its comment says units.

pub type Units = Int
pub type Steps = Int

const steps_per_unit = 1024

pub fn to_steps(length: Units) -> Steps { length * steps_per_unit }

// Drops any part of a unit.
pub fn to_units(length: Steps) -> Units { length / steps_per_unit }

pub fn nearest_unit(position: Steps) -> Units { to_units(position + steps_per_unit / 2) }

pub fn is_whole_unit(position: Steps) -> Bool { position % steps_per_unit == 0 }

pub fn to_square_steps(area: F64) -> F64 { area * F64(steps_per_unit * steps_per_unit) }

pub fn to_square_units(area: F64) -> F64 { area / F64(steps_per_unit * steps_per_unit) }
