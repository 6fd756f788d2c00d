// Places in Japan, and the distances between them.
import json { Json }

// These ranges cover Japan. They don't overlap, so a position with its two numbers swapped is
// refused.
pub type Degrees = Decimal(6)
pub type Latitude = Degrees where 20 <= it <= 46
pub type Longitude = Degrees where 122 <= it <= 154

pub data Position is Json { latitude: Latitude, longitude: Longitude }

const meters_per_degree = 111_195.0

// Treats the ground between the two as flat, which is accurate over the distances that people walk.
pub fn Position.meters_to(self, other: Position) -> Int {
  north = to_float(other.latitude) - to_float(@latitude)
  middle = (to_float(other.latitude) + to_float(@latitude)) / 2.0
  east = (to_float(other.longitude) - to_float(@longitude)) * middle.to_radians().cos()
  meters = (north * north + east * east).sqrt() * meters_per_degree
  meters.round().to_int() else panic("no two places in Japan are that far apart")
}

fn to_float(degrees: Degrees) -> F64 { F64(degrees.units) / 1_000_000.0 }

// A square of the map, by row and column. It's over 1,100 m each way, all over Japan.
pub type Cell = (Int, Int)

pub fn Position.cell(self) -> Cell { (@latitude.units / 10_000, @longitude.units / 15_000) }

// Whatever is within 1,100 m is in one of these.
pub fn Position.cells_around(self) -> List<Cell> {
  (row, column) = @cell()
  List.filled_by(9, i => (row + i / 3 - 1, column + i % 3 - 1))
}

// The two ends of a walk, as a table's key.
pub type Route = (Int, Int, Int, Int)

pub fn Position.route_to(self, other: Position) -> Route {
  (@latitude.units, @longitude.units, other.latitude.units, other.longitude.units)
}
