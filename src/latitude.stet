// Latitudes. This file has the types, and its parts read, check and write them.
//
// A latitude is a whole number of steps of 0.0000001", about 3 micrometers on the Earth. That makes
// printing one exact, and keeps neighbors far enough apart for F64 to tell their arcs apart.
import math { pi }

part latitude/reading, latitude/ranges, latitude/writing, latitude/guarantees, proofs/latitude

pub const steps_per_second = 10_000_000
const steps_per_minute = 60 * steps_per_second
pub const steps_per_degree = 60 * steps_per_minute
pub const pole = 90 * steps_per_degree
pub const radians_per_step = pi / 2.0 / F64(pole)

// The number of steps north of the equator.
pub type Latitude = Int where -pole <= it <= pole

pub fn radians(latitude: Latitude) -> F64 { F64(latitude) * radians_per_step }

// How a latitude that's typed as one number is read: as decimal degrees, or as DD.MMSS.
pub type Angles = decimal | packed

// Why a typed latitude is refused.
pub table Problem | message: Str {
  unreadable      | "expected a latitude, such as 45.5 or 45 30 0 N"
  two_directions  | "a latitude takes a sign or N or S, but not both"
  inner_fraction  | "only the last part of a latitude can have a fraction"
  packed_in_parts | "while angles are packed, degrees with a point can't have another part or column"
  sixty_minutes   | "minutes must be below 60"
  sixty_seconds   | "seconds must be below 60"
  beyond_pole     | "a latitude must be within 90 degrees of the equator"
}
