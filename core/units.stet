// The driver counts in micrometers and milliseconds. Inches and millimeters are both whole numbers
// of micrometers, and a speed times a delay is a length, with nothing to round.

// Micrometers, up to about 4 km.
pub type Length = Int where 0 <= it < 1 << 32

// Micrometers along the road, from where the paint gun stood when the driver was made.
pub type Position = Int

// Millimeters a second, which is also micrometers a millisecond.
pub type Speed = Int where it >= 0
