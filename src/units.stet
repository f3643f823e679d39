// The quantities that inputs are given in. The limits on a tide's height and on a cut are the
// port's rules. The other upper limits are far beyond any port's needs, and only keep the
// arithmetic from overflowing.

pub type Centimeters = Int where 0 <= it <= 1_000_000

// Centimeters that may be negative, as the depth over a bank above chart datum is.
pub type Level = Int where -1_000_000 <= it <= 1_000_000

// Centimeters above chart datum. This limit is the port's, and keeps a gauge's 9999 for "no
// reading" from being taken for water.
pub type TideHeight = Int where -2000 <= it <= 2000

// How far the tide may fall short of its tables, in centimeters. This limit is the port's.
pub const max_cut_cm = 500
pub type Cut = Int where 0 <= it <= max_cut_cm

// A distance along the channel, in meters.
pub type Meters = Decimal(2) where 0 < it <= 1_000_000

pub type Knots = Decimal(2) where 0 <= it <= 10_000

// A current in knots along the channel. It's positive toward the berth, and negative toward the
// sea.
pub type Flow = Decimal(2) where -10_000 <= it <= 10_000

pub type Tugs = Int where it >= 0
