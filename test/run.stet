// Sends the largest file through the built server, on real sockets and a real disk.
import codec
import exec
import json
import sha256
import web
import ./served { Band }

const largest_file = 50 << 20

fn main() {
  var server = served.start()
  band = Band()
  lines: List<Text> = ["melody", "counter", "bass"]
  file = List.filled_by(largest_file, at => u8(at % 251))
  band.put_student("cy", ["piano"])
  band.put_piece("march", lines)
  band.put_part("march", "piano.pdf", "piano", lines, file)
  cy = band.enroll("cy")

  _ = exec.stop(server, :kill, 0s)
  server = served.start()
  if not band.folder(cy)[0].is_changed { panic("a new file isn't flagged") }

  if cy.request("/bands/{band.id}/folder/march/file", web.Request { max_body: largest_file }).body
      != file {
    panic("the fetched file came back different")
  }

  if not band.folder(cy)[0].is_changed { panic("a fetch cleared a flag") }
  for (held, is_changed) in [(file[..], false), (file[1..], true)] {
    receipt = json.object().put("part", "piano.pdf").put("sha256", codec.hex(sha256.sha256(held)))
    _ = cy.post("/bands/{band.id}/folder/march/received", :json(receipt.finish()))
    if band.folder(cy)[0].is_changed != is_changed { panic("a flag doesn't follow its receipt") }
  }

  request = web.Request { method: "POST", max_body: largest_file }
  if cy.request("/bands/{band.id}/folder/march/download", request).body != file {
    panic("the file came back different")
  }

  if band.folder(cy)[0].is_changed { panic("a downloaded file is still flagged") }
  served.stop(server)
}
