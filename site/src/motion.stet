// Small sums that the drawings share.

pub fn mix(from: F64, to: F64, progress: F64) -> F64 { from + (to - from) * progress }

// Rises smoothly from 0 to 1 as `value` goes from `start` to `end`.
pub fn ease(value: F64, start: F64, end: F64) -> F64 {
  progress = ((value - start) / (end - start)).clamp(0.0, 1.0)
  progress * progress * (3.0 - 2.0 * progress)
}

// A number from 0 to 1 that looks random, but is the same on every frame.
pub fn scatter(item: Int, purpose: Int) -> F64 {
  ((F64(item) * 12.9898 + F64(purpose) * 78.233).sin() * 43_758.5453).floor_mod(1.0)
}
