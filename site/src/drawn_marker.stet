// Where a drawn strand's marker goes.
import ./curve { Curve }
import ./marker_room { first_around, has_room }
import ./marker_shape { Marker }

// It goes just short of its strand's start, or if that's taken, a little way along. If all of the
// strand is taken, it goes in the nearest place around the start that has room.
pub fn place(number: Int, curve: Curve, earlier: [Marker]) -> Marker {
  for distance in 0..=curve.length.to_int_clamped() {
    marker = Marker.along(number, curve, F64(distance))
    if has_room(marker, earlier) { return marker }
  }

  home = Marker.along(number, curve, 0.0)
  first_around(home, it => has_room(it, earlier)) else home
}
