// Numbers as the secretary types them. A field shows its type's message when it's out of range.
import ../rules/ridge { Distance, highest_height, lowest_height }

pub type Km = F64 where 0.0 <= it <= 1000.0, "Give a distance from 0 to 1,000 km."
pub type RidgeKm = F64 where -10_000.0 <= it <= 10_000.0, "Give a distance of at most 10,000 km."

pub type Altitude = Int
  where lowest_height <= it <= highest_height, "Give a height from -500 to 9,000 m."

pub type Climb = Int where 0 <= it <= 10_000, "Give a climb from 0 to 10,000 m."

pub fn in_meters(km: F64) -> Int {
  (km * 1000.0).round().to_int() else panic("a field limits each distance")
}

pub fn in_km(meters: Int) -> F64 { F64(meters) / 1000.0 }

test "a distance comes back from its field as it went in" (meters: Distance) {
  expect in_meters(in_km(meters)) == meters
}
