// What every change has to do about the office's calendars.
import server/saved_state { Tx }
import ../access { Role }
import ../state { State }

pub inline fn enforce(before: State, after: State, edit tx: Tx) {
  is_admin = tx.role >= Role.admin.rank
  tx.guard_rule(
    "only an admin adds a calendar",
    after.calendars.all_changes(before.calendars, (_, _, _) => is_admin),
  )

  // A receipt names the calendar that gave its deadline.
  keeps_calendars = tx.keeps_rule(
    "earlier calendars are kept",
    after.calendars.all_old_rows(before.calendars, _ => false),
  )
  proved require keeps_calendars

  // A closing that was given stands, so this keeps a mistyped year from giving one.
  has_short_holidays = tx.keeps_rule(
    "a new calendar has no holiday of more than 60 days",
    after.calendars.all_changes(before.calendars, (_, _, is_now) => match is_now {
      some(calendar) => calendar.holidays.all(holiday => {
        holiday.dates.last.day_number() < holiday.dates.first.day_number() + 60
      })
      none => true
    }),
  )
  proved require has_short_holidays
}
