// The form for telling staff when you start, and the staff's list of what they've been told.
import calls
import locale
import ../../src/date_requests { OpenRequest, SentRequest }
import ./layout { Field }
import ./people_dialogs

pub view DateRequestForm(label: Str, sent: SentRequest?) {
  if sent is some(request) {
    date = locale.date(request.start_date)
    if request.is_declined {
      <p class="alert warning" role="status">
        "Orientation staff didn't accept {date}. Talk to them, or send another date."
      </p>
    } else {
      <p class="alert success" role="status">
        "You asked for {date}. Orientation staff will take a look."
      </p>
    }
  }
  <form
    on.submit={
      await Server.date_requests.send(form)
      form.reset()
    }
  >
    <Field label={label} name="start_date" type="date" required/>
    <Field label="Note for staff" name="note" placeholder="Optional" autocomplete="off"/>
    <button class="primary">"Send to orientation staff"</button>
  </form>
}

pub view OpenRequests(requests: [OpenRequest]) {
  if not requests.is_empty() {
    <div id="requests" class="card stack">
      <h2>"Start dates to confirm"</h2>
      <ul class="list">
        for request in requests key request.proposal.person_id { <RequestRow open={request}/> }
      </ul>
    </div>
  }
}

view RequestRow(open: OpenRequest) {
  live wanted = locale.date(open.proposal.wanted)
  live decision = calls.deciding_on(open.proposal)

  <li>
    <div>
      <strong>{open.name}</strong>
      <small>
        if open.proposal.current is some(current) {
          "Asks to move from {locale.date(current)} to {@wanted}. That refiles their {people_dialogs.describe(open.filed)}."
        } else {
          "{open.email} has joined, and gives {@wanted} as their start date. Approving lets them in."
        }
      </small>
      if not open.proposal.note.is_blank() { <p>"“{open.proposal.note}”"</p> }
    </div>
    <button
      class="ghost"
      aria-label="Decline {open.name}'s request"
      on.click={await Server.date_requests.decline(@decision.seen)}
    >
      "Decline"
    </button>
    <button
      aria-label="Approve {open.name}'s request"
      on.click={await Server.date_requests.approve(@decision.seen)}
    >
      "Approve"
    </button>
  </li>
}
