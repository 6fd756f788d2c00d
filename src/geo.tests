test "Tokyo Station is 6.1 km from Shinjuku Station" {
  tokyo = Position { latitude: 35.681236, longitude: 139.767125 }
  shinjuku = Position { latitude: 35.689592, longitude: 139.700413 }
  expect 6_080 <= tokyo.meters_to(shinjuku) <= 6_120
  expect shinjuku.meters_to(tokyo) == tokyo.meters_to(shinjuku)
  expect tokyo.meters_to(tokyo) == 0
}

test "the cells around a place reach 1,100 m, even where they're narrowest" {
  corner = Position { latitude: 45.98, longitude: 141.0 }
  (south, west) =
    (Position { ..corner, latitude: 45.97 }, Position { ..corner, longitude: 140.985 })
  expect corner.meters_to(south) > 1_100 and corner.meters_to(west) > 1_100
  expect corner.cells_around().has(south.cell()) and corner.cells_around().has(west.cell())
}

// The proof of `meters_to` leaves the cosine's range to a check, which must never fail.
test "a degree east has the right length at both ends of Japan" {
  (latitude, meters) =
    each((Degrees.units(20_000_000), 104_489), (Degrees.units(46_000_000), 77_243))
  expect Position { latitude, longitude: 140.0 }.meters_to(Position { latitude, longitude: 141.0 })
    == meters
}
