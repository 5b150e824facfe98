// The arranger's routes for who is in the band, and who is away.
import error
import json { Json }
import server/http { Request, Response, SignedIn }
import server/private_rows { Private }
import server/verbs { Verbs }
import ./access { Arranger }
import ./assignments
import ./events
import ./music { Levels, Name, Roster, Student, Title }
import ./plans
import ./state {
  database, is_kept_or_own, other_plans_are_kept, plans_are_kept, seatings_are_kept, State,
}

pub fn add_routes(edit router: http.Router<Text>) {
  router.read("GET /bands/:band/students", list)
  router.with(plans.slow, group => {
    group.write("PUT /bands/:band/absences", set_absences)
    group.write("PUT /bands/:band/students/:student", put)
    group.write("DELETE /bands/:band/students/:student", delete)
  })
}

data StudentView is Json {
  student: Text,
  full_name: Text,
  instruments: Levels,
  is_absent: Bool,
  has_joined: Bool,
}

data StudentList is Json { students: List<StudentView> }

fn list(caller: SignedIn<Text>, request: Request, band: Str) -> StudentList {
  database.read(request, state => {
    arranger = access.arranger(state, caller.id, band)
    roster = arranger.roster(state)
    students = roster.map((student, Student { full_name, instruments, is_absent }) => {
      has_joined = arranger.has_joined(state, student)
      StudentView { student, full_name, instruments, is_absent, has_joined }
    })

    StudentList { students }
  })
}

data StudentDetails is Json { full_name: Title, instruments: Levels }

fn put(
  caller: SignedIn<Text>,
  request: Request,
  band: Str,
  student: Str,
  details: StudentDetails,
) -> Response {
  database.write(request, caller, (state, tx) => {
    arranger = access.arranger(state, tx.user_id, band)
    name = music.chosen_name("student", student)
    is_absent = arranger.student(state, name)?.is_absent else false
    row = Student { full_name: details.full_name, instruments: details.instruments, is_absent }
    change_student(edit state, arranger, name, row)
    http.empty(204)
  })
}

fn delete(caller: SignedIn<Text>, request: Request, band: Str, student: Name) -> Response {
  database.write(request, caller, (state, tx) => {
    arranger = access.arranger(state, tx.user_id, band)
    _ = error.found(arranger.student(state, student))
    state.end_access(band, student)
    change_student(edit state, arranger, student, none)
    http.empty(204)
  })
}

// Saves a student, or takes them off the roster if `row` is none, and then reseats and plans.
fn change_student(edit state: State, arranger: Arranger, name: Name, take row: Student?) {
  claim if (old state).is_valid() { state.is_valid() }
  claim if (old state).has_valid_plans() { state.has_valid_plans() }
  claim state.differs_only_by_roster(old state, arranger.band())
  claim state.has_fewest_changes(old state)

  spec was = state
  is_leaving = row is none
  match take row {
    some(student) => state.students.put((arranger.band(), name), Private(arranger.band(), student))
    none => state.students.remove((arranger.band(), name))
  }

  assignments.reseat_band(edit state, arranger)
  proof other_plans_are_kept(was, state, arranger.band())
  spec reseated = state
  if is_leaving { events.remove_student(edit state, arranger, name) }
  plans.plan_band(edit state, arranger)
  proof seatings_are_kept(reseated, state)
}

data Absences is Json { students: List<Name> }

// Takes the whole list, so that everyone who isn't on it is back.
fn set_absences(
  caller: SignedIn<Text>,
  request: Request,
  band: Str,
  absences: Absences,
) -> Response {
  database.write(request, caller, (state, tx) => {
    arranger = access.arranger(state, tx.user_id, band)
    roster = arranger.roster(state)
    if not absences.students.all(name => roster.has(name)) {
      fail error.bad_request("Someone on that list isn't on the roster.", code: "unknown_student")
    }

    spec was = state
    mark_absent(edit state, arranger.band(), roster, Set.of(absences.students))
    assignments.reseat_band(edit state, arranger)
    proof plans_are_kept(was, state)
    prove if was.has_valid_plans() { state.has_valid_plans() }
    http.empty(204)
  })
}

fn mark_absent(edit state: State, band: Str, roster: Roster, absent: Set<Name>) {
  claim if (old state).is_valid() { state.is_valid_but_for_roster(band) }
  claim state.differs_only_in_students(old state)
  claim every other: Text, name: Text {
    key = (other, name)
    is_kept_or_own(state.students.row(key), (old state).students.row(key), other, band)
  }

  claim if (old state).has_roster(band, roster) { state.has_same_players(old state, band) }

  for name, student in roster {
    invariant if (old state).has_roster(band, roster) { state.has_same_players(old state, band) }

    is_absent = absent.has(name)
    if is_absent != student.is_absent {
      state.students.put((band, name), Private(band, Student { ..student, is_absent }))
    }
  }
}
