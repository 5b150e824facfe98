// How many steps a search for a seating gets, and what follows if it's cut short.
//
// A search that's cut short always ends with matching.stet, which makes its answer the best if no
// part carries several lines. Whether it then gets a second try depends on what it was for:
// - One piece's seating for today gets none, since it had all of the change's steps.
// - All of today's seatings, after a change to the roster or the absences, go through
//   `share_steps`. The second try goes on from the first one's parts.
// - The plans that a change makes go through `share_steps` too. The second try starts afresh.
// - A seating without one student, for a suggestion, goes through `assign_with_repair`. It gets a
//   second try only if it lost a line that repair.stet can win back.
//
// Nothing is saved between the tries, so both count their changes from the parts that students had.
// Each try also places the newcomers. If only that is cut short, it keeps the best that it found.
import ./coverage
import ./music { Name, Piece, Roster }
import ./seating { Seating }

// How much searching one change may do for today, and again for events, so that today's seatings
// are the same with events or without. Other writers wait for it. This much takes a few tenths of a
// second.
pub const steps_per_change = 5_000_000

// How much the searches for one report's suggestions share.
pub const steps_per_report = 5_000_000

// The first tries share one in `divisor` of the steps, and those that were cut short share the
// rest. `resumes` says whether a second try has the first one's parts as its head start.
pub table Sharing | divisor: Int | resumes: Bool {
  today           | 2            | true
  plans           | 4            | false
}

// Makes `count` seatings. `search` is given which one to make, its steps and any head start.
pub inline fn share_steps(
  sharing: Sharing,
  count: Size,
  max_steps: Int,
  search: fn(Size, Int, Map<Name, Name>?) -> Seating,
) -> List<Seating> {
  first_steps = max_steps / sharing.divisor
  var seatings = List.filled_by(count, at => search(at, first_steps / count, none))
  unsettled_count = seatings.count(seated => not seated.is_best)
  for at in 0..count {
    if seatings[at].is_best { continue }

    head_start: Map<Name, Name>? = if sharing.resumes { copy seatings[at].parts } else { none }
    seatings[at] = search(at, (max_steps - first_steps) / unsettled_count, head_start)
  }

  seatings
}

// A search that's cut short may lose a line that the players could have covered. A stand-in would
// then be told to keep it, though the report is marked best.
pub fn assign_with_repair(
  piece: Piece,
  roster: Roster,
  seated: Seating,
  max_steps: Int,
) -> Seating {
  claim result.is_right_for(piece, roster)
  claim every name: Name {
    result.pins.get(name) == seated.lasting_pin(piece, name, roster.has(name))
  }

  first = seating.assign(piece, roster, seated, max_steps)
  if first.is_best or coverage.uncovered_lines(piece, roster, first.parts).is_empty() {
    return first
  }

  head_start = first.repaired_parts(piece, roster, max_steps)
  if head_start == first.parts { return first }
  seating.assign(piece, roster, seated, max_steps, head_start)
}
