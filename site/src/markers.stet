// The numbered markers that tie each strand in the finished picture to its threading order.
import ./drawn_marker
import ./marker_shape { Marker }
import ./piece_marker
import ./plan { Planned }

pub fn markers_for(strands: [Planned]) -> List<Marker> {
  // Each strand has the number that it has in the threading order, placed by its own rule.
  claim result.size == strands.size
  claim every i, marker in result {
    marker.number == i + 1 and identical(marker, place(i + 1, strands, result[..i]))
  }

  var markers = List<Marker>()
  for i in 0..strands.size { markers.push(place(i + 1, strands, markers)) }
  markers
}

fn place(number: Int, strands: [Planned], earlier: [Marker]) -> Marker {
  planned = strands[number - 1]
  match planned.strand.form {
    :drawn(_) => drawn_marker.place(number, planned.curve, earlier)
    :piece(_) => piece_marker.place(number, strands, earlier)
  }
}
