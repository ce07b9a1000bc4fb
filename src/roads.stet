// Distances by road. Farm roads run on a grid, so a trip is its miles north or south plus its miles
// east or west.
import error
import json { Json }

pub type Degrees = Decimal(6)
pub type Latitude = Degrees where -90 <= it <= 90

pub type Longitude = Degrees
  where -180 <= it <= 180, "must be -180 to 180, with a minus sign in the Americas"

pub data Place { latitude: Latitude, longitude: Longitude }
pub Place is Json

// This is for a place that's being entered, and isn't in the type, since older data may have
// others.
pub fn Place.check_in_americas(self) {
  error.check(@longitude < 0, "this crew works in the Americas, so longitude needs a minus sign")
}

const miles_per_degree = 69.0

// A place in the form that's quick to measure from, since a schedule measures millions of trips.
pub type Point { miles_north: F64, longitude: F64, miles_per_degree_east: F64 }

pub fn Place.point(self) -> Point {
  Point {
    miles_north: F64(@latitude) * miles_per_degree,
    longitude: F64(@longitude),
    miles_per_degree_east: F64(@latitude).to_radians().cos() * miles_per_degree,
  }
}

pub type Miles = Int where 0 <= it <= 25_000

pub fn miles_between(from: Point, to: Point) -> Miles {
  measure(from, to) else panic("no two places are further apart")
}

// A part of a mile counts as a whole one, so that no move is free. The panic is left to the caller,
// because the proof in `State.rules` can only use a function that always returns.
pub fn measure(from: Point, to: Point) -> Miles? {
  claim never panics

  apart = (from.longitude - to.longitude).abs()
  degrees_east = if apart > 180.0 { 360.0 - apart } else { apart }
  east = degrees_east * (from.miles_per_degree_east + to.miles_per_degree_east) / 2.0
  north = (from.miles_north - to.miles_north).abs()
  (east + north).ceil().to_int(0, 25_000)
}

fn miles(from: (Latitude, Longitude), to: (Latitude, Longitude)) -> Miles {
  miles_between(
    Place { latitude: from.0, longitude: from.1 }.point(),
    Place { latitude: to.0, longitude: to.1 }.point(),
  )
}

expect miles((37, -98), (38, -98)) == 69
expect miles((37, -98), (38, -99)) == 69 + 55
expect miles((0, 179.75), (0, -179.75)) == 35

test "a trip is as long as the trip back" (a: Place, b: Place) {
  expect miles_between(a.point(), b.point()) == miles_between(b.point(), a.point())
  expect miles_between(a.point(), a.point()) == 0
}

// The schedule's proof takes these distances on trust.
test "no trip is shorter than the way that a crow flies" (a: Place, b: Place) {
  (north_a, north_b) = (F64(a.latitude).to_radians(), F64(b.latitude).to_radians())
  east = (F64(a.longitude) - F64(b.longitude)).to_radians()
  haversine = ((north_a - north_b) / 2.0).sin().powi(2)
    + north_a.cos() * north_b.cos() * (east / 2.0).sin().powi(2)
  degrees = (2.0 * min(haversine, 1.0).sqrt().asin()).to_degrees()

  // The margin is for rounding in this test's own arithmetic.
  expect F64(miles_between(a.point(), b.point())) >= degrees * 69.0 - 0.001
}
