// The numbers that generated tests share. Sizes are in 64ths of a pixel, and the rest are in font
// units.

pub type TinySize = Int where 64 <= it <= 8 * 64
pub type ReadingSize = Int where 5 * 64 <= it <= 40 * 64
pub type TextSize = Int where 12 * 64 <= it <= 96 * 64

// An accent is a pixel or two across at these.
pub type CrowdedSize = Int where 6 * 64 <= it <= 24 * 64

// The accents' rules are for these sizes, and are hardest to keep at the small ones.
pub type AccentSize = Int where 8 * 64 <= it <= 96 * 64
pub type SmallAccentSize = Int where 8 * 64 <= it <= 28 * 64
pub type LargeAccentSize = Int where 28 * 64 <= it <= 96 * 64

// Within an eighth of the basic face's usual widths, which are 180 and 160.
pub type StemWidth = Int where 158 <= it <= 180

// Moves a design along the grid.
pub type Nudge = Int where 0 <= it <= 300

// How far a side is out of line with another.
pub type Flare = Int where -30 <= it <= 30

// How far an accent is from its letter.
pub type Lift = Int where 10 <= it <= 500
