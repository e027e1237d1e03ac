// Brightness curves. Light is measured so that a desktop's white is 1.
import ../rules/format { Curve }

// These are from SMPTE ST 2084. PQ reaches 10,000 nits, and ITU-R BT.2408 puts white at 203.
const pq_m1 = 2610.0 / 16384.0
const pq_m2 = 2523.0 / 32.0
const pq_c1 = 107.0 / 128.0
const pq_c2 = 2413.0 / 128.0
const pq_c3 = 2392.0 / 128.0
const pq_peak = 10_000.0 / 203.0

pub fn to_light(curve: Curve, stored: F64) -> F64 {
  // Pixels that were misread earlier may be outside the range that a curve is defined on.
  code = stored.clamp(0.0, 1.0)
  match curve {
    :linear => stored
    :srgb => if code <= 0.04045 { code / 12.92 } else { ((code + 0.055) / 1.055).pow(2.4) }
    :gamma22 => code.pow(2.2)
    :pq => {
      root = code.pow(1.0 / pq_m2)
      (max(root - pq_c1, 0.0) / (pq_c2 - pq_c3 * root)).pow(1.0 / pq_m1) * pq_peak
    }
  }
}

pub fn from_light(curve: Curve, light: F64) -> F64 {
  level = light.clamp(0.0, 1.0)
  match curve {
    :linear => light
    :srgb => if level <= 0.0031308 { level * 12.92 } else { 1.055 * level.pow(1.0 / 2.4) - 0.055 }
    :gamma22 => level.pow(1.0 / 2.2)
    :pq => {
      power = (light / pq_peak).clamp(0.0, 1.0).pow(pq_m1)
      ((pq_c1 + pq_c2 * power) / (1.0 + pq_c3 * power)).pow(pq_m2)
    }
  }
}
