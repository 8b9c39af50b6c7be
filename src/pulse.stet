// Checks the masses' response with the test coil.
import ./instrument { Counts }
import ./response { Response, pulse_samples, reading_count }
import ./station { Station }
import ./triples

// Pushes all three masses at once, and takes 10 seconds.
pub fn measure(edit station: Station) -> [Response; 3] {
  var velocities = [List<Counts>(), List<Counts>(), List<Counts>()]
  for count in 0..reading_count {
    frame = station.tick(if count < pulse_samples { :coil } else { :idle })
    for i in 0..3 { velocities[i].push(frame[i].velocity) }
  }

  triples.map([0, 1, 2], i => response.fit(velocities[i]))
}
