// Where stations and fields are.

pub type Latitude = F64 where -90.0 <= it <= 90.0
pub type Longitude = F64 where -180.0 <= it <= 180.0

pub data Place { latitude: Latitude, longitude: Longitude }

const earth_radius_km = 6371.0

// The great-circle distance, by the haversine formula.
pub fn Place.km_to(self, other: Place) -> F64 {
  (here, there) = (@latitude.to_radians(), other.latitude.to_radians())
  across = (other.longitude - @longitude).to_radians()
  haversine =
    ((there - here) / 2.0).sin().powi(2) + here.cos() * there.cos() * (across / 2.0).sin().powi(2)

  // Rounding can take it just past 1 on the far side of the earth.
  2.0 * earth_radius_km * haversine.clamp(0.0, 1.0).sqrt().asin()
}

test "Brasília is about 870 km from São Paulo" {
  brasilia = Place { latitude: -15.79, longitude: -47.88 }
  expect 870.0 < brasilia.km_to(Place { latitude: -23.55, longitude: -46.63 }) < 875.0
  expect brasilia.km_to(brasilia) == 0.0
}
