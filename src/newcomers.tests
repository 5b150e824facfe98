// Newcomers, who have no familiar part or pin, play as many lines as they can, and then spread
// evenly.
import server/scenarios
import ./clients { TestBand, new_band }
import ./main

with scenarios

// The march's parts, from the easiest to the hardest, and their lines.
const parts: [Str; 3] = ["third.pdf", "second.pdf", "first.pdf"]
const lines: [Str; 3] = ["harmony", "melody", "descant"]

const students: [Str; 6] = ["al", "bo", "cy", "di", "ed", "fi"]
const orders = [[1, 2, 3], [1, 3, 2], [2, 1, 3], [2, 3, 1], [3, 1, 2], [3, 2, 1]]

// `uploads` has the parts' difficulties, in the order that they're uploaded.
fn trumpet_band(levels: [Int], uploads: [Int] = [1, 2, 3]) -> TestBand {
  band = new_band("ann")
  for at, level in levels { band.put_student(students[at], [("trumpet", level)]) }

  band.put_piece("march", ["melody", "harmony"], other_lines: ["descant"])
  for difficulty in uploads {
    query = "instrument=trumpet&difficulty={difficulty}&line={lines[difficulty - 1]}"
    band.put_part("march", parts[difficulty - 1], query)
  }

  band
}

// The difficulty of each student's part. Nothing is uncovered, and nobody is moved.
fn difficulties(band: TestBand) -> List<Int> {
  report = band.report()
  expect report.uncovered.is_empty() and report.is_best
  expect not report.assignments.any(row => row.is_moved)
  report.parts().map(part => 1 + (parts.find(part) else panic("an unknown part")))
}

test "three trumpets get a part each, whatever the order of their levels and the uploads" {
  scenarios.run(main.main, () => {
    levels = orders[each(0..6)]
    band = trumpet_band(levels, uploads: orders[each(0..6)])
    band.put_event("spring", ["march"])
    expect difficulties(band) == levels and difficulties(band.at("spring")) == levels
  })
}

test "six trumpets are two to a part" {
  scenarios.run(main.main, () => {
    expect difficulties(trumpet_band([3, 3, 1, 2, 1, 2])) == [3, 3, 1, 2, 1, 2]
  })
}

test "nobody leaves a familiar part for the descant" {
  scenarios.run(main.main, () => {
    band = trumpet_band([3, 2, 1])
    expect band.set_familiar("march", "al", "second.pdf").status() == 204
    expect difficulties(band) == [2, 2, 1]
  })
}

test "a newcomer keeps the part that they had, or else gets the harder, unless it's fuller" {
  scenarios.run(main.main, () => {
    band = new_band("ann")
    band.put_student("al", [("trumpet", 3)])
    band.put_piece("march", ["melody"])
    band.put_part("march", "easy.pdf", "instrument=trumpet&difficulty=1&line=melody")
    band.put_part("march", "hard.pdf", "instrument=trumpet&difficulty=3&line=melody")
    expect band.report().parts() == ["easy.pdf"]

    band.put_student("al", [])
    band.put_student("al", [("trumpet", 3)])
    expect band.report().parts() == ["hard.pdf"]

    band.set_absent(["al"])
    expect band.set_familiar("march", "al", "hard.pdf").status() == 204
    band.put_student("bo", [("trumpet", 3)])
    expect band.report().parts() == ["hard.pdf", "easy.pdf"]
  })
}
