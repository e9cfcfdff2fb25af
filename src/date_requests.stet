// Telling staff when you start. That's how someone who joined by themselves gets in, and how a hire
// has a wrong date corrected. A request changes nothing until staff approve it.
import calls { Seen }
import server/backend { Staff, User }
import server/private_rows { Private }
import ../share/days { StartDate }
import ./account
import ./state { database, DateRequest, Filed, RequestNote, State }

pub data SentRequest { start_date: StartDate, note: Text, is_declined: Bool }

export query mine(user: User, db: State) -> SentRequest? {
  DateRequest { start_date, note, is_declined } = try db.own_date_request(user)
  SentRequest { start_date, note, is_declined }
}

// This replaces any earlier request.
export mutation send(user: User, edit db: State, start_date: StartDate, note: RequestNote) {
  if db.own_start_date(user) == start_date {
    fail calls.invalid("That's already your start date.", field: "start_date")
  }

  db.date_requests.put(user.id, Private(user.id, DateRequest { start_date, note }))
}

// All that the staff's decision depends on.
pub data Proposal { person_id: Text, current: StartDate?, wanted: StartDate, note: RequestNote }

pub data OpenRequest { proposal: Proposal, name: Text, email: Text, filed: Filed }

export query open(staff: Staff) -> List<OpenRequest> {
  db = database.state()
  db.date_requests.all().keys().filter_map(id => {
    member = try database.members().get(id)
    if member.disabled { return none }
    OpenRequest {
      proposal: try proposal_of(db, staff, id),
      name: account.name_of(db, id),
      email: member.name,
      filed: db.filed_by(staff, id),
    }
  })
}

export mutation approve(staff: Staff, edit db: State, seen: Seen<Proposal>) {
  // Staff can approve any request that's still as they saw it, which saves the date that they saw.
  claim succeeds == (proposal_of(old db, staff, seen.value.person_id) == seen.value)
  claim if succeeds {
    db.saved_start_date(seen.value.person_id) == seen.value.wanted
  }

  claim every id: Text {
    id == seen.value.person_id or db.saved_start_date(id) == (old db).saved_start_date(id)
  }

  proposal = still_open(db, staff, seen)
  db.set_start_date(proposal.person_id, proposal.wanted)
  db.date_requests.remove(proposal.person_id)
}

// The request stays, so that its sender can see what became of it.
export mutation decline(staff: Staff, edit db: State, seen: Seen<Proposal>) {
  Proposal { person_id, wanted, note, .. } = still_open(db, staff, seen)
  declined = DateRequest { start_date: wanted, note, is_declined: true }
  db.date_requests.put(person_id, Private(person_id, declined))
}

// For when staff set a date by hand. That answers a request for the same date, and any from someone
// who was waiting to get in.
pub fn close_if_answered(edit db: State, staff: Staff, person_id: Str, start_date: StartDate) {
  request = db.date_request_of(staff, person_id) else return
  if request.is_declined
      or request.start_date == start_date
      or db.start_date_of(staff, person_id) is none {
    db.date_requests.remove(person_id)
  }
}

fn proposal_of(db: State, staff: Staff, person_id: Str) -> Proposal? {
  request = try db.date_request_of(staff, person_id)
  if request.is_declined { return none }
  Proposal {
    person_id,
    current: db.start_date_of(staff, person_id),
    wanted: request.start_date,
    note: request.note,
  }
}

fn still_open(db: State, staff: Staff, seen: Seen<Proposal>) -> Proposal {
  proposal = proposal_of(db, staff, seen.value.person_id)
    else fail calls.not_found("That request has already been answered.")
  seen.check_unchanged(proposal)
  proposal
}
