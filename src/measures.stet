// The units that a contractor measures in. They're exact decimals, so no rule depends on how a
// float rounds. The ranges are wider than any farm, and keep the arithmetic from overflowing.

// Up and down, to a hundredth of a foot.
pub type Feet = Decimal(2)
pub type Height = Feet where -30_000 <= it <= 30_000

// Across the ground, to a tenth of a foot. A coordinate can be a UTM grid's, in feet.
pub type Distance = Decimal(1)
pub type Coordinate = Distance where -50_000_000 <= it <= 50_000_000
pub type Length = Distance where 0 <= it <= 150_000_000

pub type Acres = Decimal(2)
pub type Area = Acres where 0 <= it <= 1_000_000

pub type Depth = Feet where 0 < it <= 1000

// A pipe's size, in inches.
pub type Diameter = Int where 1 <= it <= 120

// Feet of fall in a hundred feet of length.
pub type Percent = Decimal(3)
pub type Slope = Percent where 0 < it <= 100

// In raw units, a fall times this equals its length times its slope.
pub const slope_scale = 10_000
