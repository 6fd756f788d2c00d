// Places in Japan, and the distances between them.
import json { Json }

// These ranges cover Japan. They don't overlap, so a position with its two numbers swapped is
// refused.
pub type Degrees = Decimal(6)
pub type Latitude = Degrees where 20 <= it <= 46
pub type Longitude = Degrees where 122 <= it <= 154

pub data Position is Json { latitude: Latitude, longitude: Longitude }

const meters_per_degree = 111_195.0

// Treats the ground between the two as flat, which is accurate over the distances that people walk.
pub fn Position.meters_to(self, other: Position) -> Int {
  // The cells around a place leave out nothing that's within 1,100 m of it.
  claim if result <= 1_100 { @is_next_to(other) }

  middle = (to_float(other.latitude) + to_float(@latitude)) / 2.0
  north = degrees_between(@latitude, other.latitude)
  east = narrowed(degrees_between(@longitude, other.longitude), middle.to_radians().cos())
  diagonal_meters(north, east)
}

fn to_float(degrees: Degrees) -> F64 { F64(degrees.units) / 1_000_000.0 }

// Here and below, 0.00995 degrees north and 0.0145 east are over 1,100 m, and less than a cell.
fn degrees_between(from: Degrees, to: Degrees) -> F64 {
  require 0 <= from.units <= 180_000_000, 0 <= to.units <= 180_000_000
  claim result.abs() <= 181.0
  claim if result.abs() <= 0.00995 { (to.units - from.units).abs() <= 10_000 }
  claim if result.abs() <= 0.0145 { (to.units - from.units).abs() <= 15_000 }

  to_float(to) - to_float(from)
}

// A degree of longitude is shorter than one of latitude, by the latitude's cosine.
fn narrowed(degrees: F64, cosine: F64) -> F64 {
  require degrees.abs() <= 181.0, 0.69 <= cosine <= 1.0
  claim result.abs() <= 182.0
  claim if result.abs() <= 0.00995 { degrees.abs() <= 0.0145 }

  degrees * cosine
}

fn diagonal_meters(north: F64, east: F64) -> Int {
  require north.abs() <= 182.0, east.abs() <= 182.0
  claim if result <= 1_100 { north.abs() <= 0.00995 and east.abs() <= 0.00995 }

  meters = (north * north + east * east).sqrt() * meters_per_degree
  meters.round().to_int() else panic("no two places in Japan are that far apart")
}

// A square of the map, by row and column. It's over 1,100 m each way, all over Japan.
pub type Cell = (Int, Int)

pub fn Position.cell(self) -> Cell { (@latitude.units / 10_000, @longitude.units / 15_000) }

// Whether the two are in the same cell, or in cells that touch.
pub spec fn Position.is_next_to(self, other: Position) -> Bool {
  (@cell().0 - other.cell().0).abs() <= 1 and (@cell().1 - other.cell().1).abs() <= 1
}

// Whatever is within 1,100 m is in one of these.
pub fn Position.cells_around(self) -> List<Cell> {
  claim every other: Position {
    if @is_next_to(other) { result.has(other.cell()) }
  }

  claim result.all_distinct(cell => cell)

  (row, column) = @cell()
  List.filled_by(9, i => (row + i / 3 - 1, column + i % 3 - 1))
}

// Whether the other's cell is at most this many from this one's, each way.
pub fn Position.is_within(self, cells: Int, other: Position) -> Bool {
  (@cell().0 - other.cell().0).abs() <= cells and (@cell().1 - other.cell().1).abs() <= cells
}

// A position as a key, in millionths of a degree.
pub type Point = (Int, Int)

pub fn Position.key(self) -> Point { (@latitude.units, @longitude.units) }

// The two ends of a walk, as a table's key.
pub type Route = (Int, Int, Int, Int)

pub fn Position.route_to(self, other: Position) -> Route {
  (@latitude.units, @longitude.units, other.latitude.units, other.longitude.units)
}

pub fn ends_of(route: Route) -> (Position, Position) {
  claim result.0.route_to(result.1) == route

  (position_at(route.0, route.1), position_at(route.2, route.3))
}

fn position_at(latitude: Int, longitude: Int) -> Position {
  Position { latitude: Degrees.units(latitude), longitude: Degrees.units(longitude) }
}
