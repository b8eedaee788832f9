// What every change has to do about a filing's closing, its extra time and its deadline.
import server/saved_state { Tx }
import ../deadlines
import ../extra_time { Conditions, Policy, Progress, calculate }
import ../filing { Filing }
import ../riyadh { Instant }
import ../state { State }
import ../window { Window }
import ./filing_changes { all_edits }

pub inline fn enforce(before: State, after: State, edit tx: Tx) {
  now = tx.now.seconds()
  never_earlier = tx.keeps_rule(
    "a deadline never gets earlier",
    all_edits(before, after, (earlier, later) => later.deadline() >= earlier.deadline()),
  )
  proved require never_earlier

  within_cap = tx.keeps_rule(
    "extra time is never more than the window's cap",
    all_edits(before, after, (earlier, later) => {
      later.extension == earlier.extension
        or (after.windows.get(later.window) is some(window)
          and later.extension is some(extension)
          and extension.extra_seconds <= window.policy.cap_seconds)
    }),
  )
  proved require within_cap

  // Otherwise a later closing would be a way round the cap.
  follows_window = tx.keeps_rule(
    "a filing's closing moves only to its window's, and only until it has passed",
    all_edits(before, after, (earlier, later) => {
      later.closing == earlier.closing
        or (now < earlier.closing and after.windows.get(later.window)?.closing == later.closing)
    }),
  )
  proved require follows_window

  // These would be too slow to check on every change, so they're only proved.
  if not tx.skips_proof {
    proved require calculates_rightly(before, after, now)
    proved require reviews_on_news(before, after, now)
    proved require notes_calendars(before, after, now)
    proved require late_stays_late(before, after, now)
  }
}

// Any extra time that the change gives is calculated from what's on record when the change ends.
// That's on the latest calendar, unless the filing is late and has no new attempt.
spec fn calculates_rightly(before: State, after: State, now: Instant) -> Bool {
  every id: Text {
    if before.filings.row(id) is some(earlier)
        and after.filings.row(id) is some(later)
        and later.extension != earlier.extension
        and deadlines.conditions(after) returns on_record {
      after.windows.row(later.window) is some(window)
        and if earlier.late_under(now) is some(version)
            and later.attempted_at == earlier.attempted_at {
              if deadlines.conditions_under(after, version) returns when_late {
                is_credited_rightly(earlier, later, window.policy, when_late, on_record, now)
              }
            } else {
              is_calculated_rightly(earlier, later, window.policy, on_record, now)
            }
    }
  }
}

// A new calendar or outage reaches, in the same change, every unfinished filing that it could help,
// apart from the bids in a window that has been opened.
spec fn reviews_on_news(before: State, after: State, now: Instant) -> Bool {
  every id: Text {
    if before.filings.row(id) is some(earlier)
        and earlier.accepted_at is none
        and not before.is_opened(earlier.window)
        and has_news(before, after, earlier, now)
        and deadlines.conditions(after) returns on_record {
      after.filings.row(id) is some(later)
        and after.windows.row(later.window) is some(window)
        and (stays_late(earlier, later, now) or is_up_to_date(later, window, on_record, now))
        and if earlier.late_under(now) is some(version)
            and deadlines.conditions_under(after, version) returns when_late {
              is_up_to_date(later, window, when_late, now)
            }
    }
  }
}

// A filing notes the latest calendar at its first calculation, at each new calendar while it has
// time, and when it's revived. So a late one has the calendar that it became late under.
spec fn notes_calendars(before: State, after: State, now: Instant) -> Bool {
  is_new_calendar = after.calendars.size() != before.calendars.size()
  every id: Text {
    if before.filings.row(id) is some(earlier)
        and after.filings.row(id) is some(later)
        and deadlines.conditions(after) returns on_record {
      if stays_late(earlier, later, now) {
        later.last_calendar == earlier.last_calendar
      } else if later.extension != earlier.extension
          or later.last_calendar != earlier.last_calendar
          or (is_new_calendar
            and earlier.status(now) is :extra_time
            and not before.is_opened(earlier.window)) {
        later.last_calendar == on_record.calendar_version
      }
    }
  }
}

spec fn stays_late(earlier: Filing, later: Filing, now: Instant) -> Bool {
  earlier.status(now) is :late and later.status(now) is :late
}

// Only an outage, or an attempt that's saved after closing, can give a late filing more time.
spec fn late_stays_late(before: State, after: State, now: Instant) -> Bool {
  every id: Text {
    if before.filings.row(id) is some(earlier)
        and after.filings.row(id) is some(later)
        and earlier.extension is some(given)
        and now >= given.deadline
        and identical(after.outages, before.outages)
        and later.attempted_at == earlier.attempted_at {
      later.extension == given
    }
  }
}

// If an edit gives a filing extra time, that's what the policy makes of its progress at closing,
// under these conditions.
spec fn is_calculated_rightly(
  earlier: Filing,
  later: Filing,
  policy: Policy,
  conditions: Conditions,
  now: Instant,
) -> Bool {
  opaque

  if later.extension == earlier.extension { return true }
  given = later.extension else return false
  (earlier.extension is not none or now >= earlier.closing)
    and is_progress_at_closing(given.progress, earlier, later.attempted_at)
    and if calculate(policy, given.progress, conditions) returns right { given == right }
}

// If an edit gives a late filing more time, that's calculated on the calendar that it became late
// under. It may follow the current one only if the deadline that this gives is still to come.
spec fn is_credited_rightly(
  earlier: Filing,
  later: Filing,
  policy: Policy,
  when_late: Conditions,
  current: Conditions,
  now: Instant,
) -> Bool {
  opaque

  if later.extension == earlier.extension { return true }
  given = later.extension else return false
  is_progress_at_closing(given.progress, earlier, later.attempted_at)
    and if calculate(policy, given.progress, when_late) returns credited {
      given == credited
        or (now < credited.deadline
          and if calculate(policy, given.progress, current) returns followed { given == followed })
    }
}

// A filing takes no block from its closing until it has been given extra time. So the first
// calculation reads the filing itself, and each later one reads the one before.
spec fn is_progress_at_closing(progress: Progress, filing: Filing, attempted_at: Instant?) -> Bool {
  remaining = filing.extension?.progress.remaining_bytes else filing.outstanding.sum()
  (declared_at, received, first_block_began) = match filing.extension?.progress {
    some(was) => (was.declared_at, was.received_bytes, was.started_at)
    none => (filing.declared_at, filing.total_bytes - remaining, filing.started_at)
  }

  progress.declared_at == declared_at
    and progress.closing == filing.closing
    and progress.received_bytes == received
    and progress.remaining_bytes == remaining
    and progress.started_at == if received > 0 { first_block_began } else { attempted_at }
}

// From its closing on, the filing has at least the time that these conditions give it. Until then,
// it closes no earlier than its window.
spec fn is_up_to_date(
  filing: Filing,
  window: Window,
  conditions: Conditions,
  now: Instant,
) -> Bool {
  opaque

  given = filing.extension else return now < filing.closing and window.closing <= filing.closing
  every progress: Progress {
    if is_progress_at_closing(progress, filing, filing.attempted_at)
        and calculate(window.policy, progress, conditions) returns owed {
      given.deadline >= owed.deadline
    }
  }
}

// Whether the change brings this filing news: a calendar while it still has time, or an outage that
// began before its deadline, even if that has passed.
spec fn has_news(before: State, after: State, filing: Filing, now: Instant) -> Bool {
  (after.calendars.size() != before.calendars.size() and now < filing.deadline()) or any id: Text {
    after.outages.row(id) is some(outage)
      and before.outages.row(id)?.span != outage.span
      and outage.span.start < filing.deadline()
  }
}

// What the rules need to know of any filing that a new calendar or outage has reviewed.
pub spec fn is_review_of(
  earlier: Filing,
  later: Filing,
  window: Window,
  conditions: Conditions,
  now: Instant,
) -> Bool {
  is_same_upload = later.applicant == earlier.applicant
    and later.window == earlier.window
    and later.declared_at == earlier.declared_at
    and later.total_bytes == earlier.total_bytes
    and later.outstanding == earlier.outstanding
    and later.attempted_at == earlier.attempted_at
    and later.started_at == earlier.started_at
    and later.accepted_at == earlier.accepted_at
    and later.is_superseded == earlier.is_superseded
    and later.window_title == earlier.window_title
  is_postponed = now < earlier.closing and later.closing == window.closing
  is_within_cap =
    later.extension is some(given) and given.extra_seconds <= window.policy.cap_seconds
  follows_conditions = earlier.accepted_at is none and not stays_late(earlier, later, now)

  is_same_upload
    and later.deadline() >= earlier.deadline()
    and (later.closing == earlier.closing or is_postponed)
    and (later.extension == earlier.extension or is_within_cap)
    and (earlier.status(now) is :late
      or is_calculated_rightly(earlier, later, window.policy, conditions, now))
    and (not follows_conditions or is_up_to_date(later, window, conditions, now))
    and if follows_conditions and earlier.status(now) is not :uploading {
      later.last_calendar == conditions.calendar_version
    } else {
      later.last_calendar == earlier.last_calendar
        and (later.extension == earlier.extension or stays_late(earlier, later, now))
    }
}

// What else they need to know if it was late.
pub spec fn is_late_review_of(
  earlier: Filing,
  later: Filing,
  window: Window,
  when_late: Conditions,
  current: Conditions,
  now: Instant,
) -> Bool {
  is_credited_rightly(earlier, later, window.policy, when_late, current, now)
    and is_up_to_date(later, window, when_late, now)
}
