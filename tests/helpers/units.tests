// Converts between font units and pixels. Every size in the tests is in 64ths of a pixel to the em,
// as a request's is.

// These two round toward 0.
pub fn to_pixels(units: Int, size: Int) -> Int { units * size / (2048 * 64) }
pub fn to_units(pixels: Int, size: Int) -> Int { pixels * 2048 * 64 / size }

pub fn exact_pixels(units: Int, size: Int) -> F64 { F64(units * size) / F64(2048 * 64) }

// Returns how many pixels thick a snapped stem is.
pub fn stem_pixels(units: Int, size: Int) -> Int {
  max(exact_pixels(units, size).round().to_int(0, 9999) else panic("a thickness"), 1)
}
