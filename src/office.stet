// The routes for the office calendar.
import error
import json { Json }
import server/http { Request, Response, SignedIn }
import server/verbs { Verbs }
import ./access { Clerk }
import ./calendar { Calendar, longest_delay }
import ./deadlines
import ./state { database }

pub fn add_routes(edit router: http.Router<Text>) {
  router.read("GET /calendar", show)
  router.with(
    http.Options { ..deadlines.review_limits, max_body: 1 << 20 },
    // allow(mass-assignment): the admin sets every field of a calendar.
    group => group.write("PUT /calendar", replace_calendar),
  )
}

data CalendarView is Json { version: Int, calendar: Calendar }

// Earlier versions are kept, so that a deadline can be checked against the one that gave it.
data Wanted is http.Query { version: Int? }

fn show(_: SignedIn<Text>, request: Request, wanted: Wanted) -> CalendarView {
  database.read(request, state => {
    version = wanted.version else state.calendar_version()
    CalendarView { version, calendar: error.found(state.calendar_at(version)) }
  })
}

fn replace_calendar(caller: Clerk, request: Request, calendar: Calendar) -> Response {
  access.require_admin(caller)
  database.write(request, caller, (state, tx) => {
    if calendar.holidays.find_where(holiday => holiday.dates.days() > longest_delay) is some(i) {
      fail error.with_field(error.bad_request("must be at most 60 days"), "holidays[{i}].dates")
    }

    version = state.calendar_version() + 1
    state.calendars.insert(version, calendar)
    deadlines.follow_calendar(edit state, tx.now.seconds())
    http.json_of(200, CalendarView { version, calendar })
  })
}
