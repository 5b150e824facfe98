// Sends the largest file through the built server, on real sockets and a real disk.
import exec
import web
import ./served { Band }

const largest_file = 50 << 20

fn main() {
  var server = served.start()
  band = Band()
  lines: List<Text> = ["melody", "counter", "bass"]
  file = List.filled_by(largest_file, at => u8(at % 251))
  band.put_student("cy", ["piano"])
  band.put_piece("march", lines)
  band.put_part("march", "piano.pdf", "piano", lines, file)
  cy = band.enroll("cy")

  _ = exec.stop(server, :kill, 0s)
  server = served.start()
  if not band.folder(cy)[0].is_changed { panic("a new file isn't flagged") }

  request = web.Request { method: "POST", max_body: largest_file }
  if cy.request("/bands/{band.id}/folder/march/download", request).body != file {
    panic("the file came back different")
  }

  if band.folder(cy)[0].is_changed { panic("a downloaded file is still flagged") }
  served.stop(server)
}
