// What an outage does for a filing that's already late, when the calendar changes around it.
import server/scenarios { power_loss, start }
import ./deadlines
import ./drawn { Length, Office, Slots, slot }
import ./filing { Filing }
import ./samples {
  add_calendar, add_outage, at, calendar_json, holiday, march, sample_window, season,
}
import ./scenes { Upload, begin_upload, jump_to, log_in, pass, record_outage, refusal }
import ./spans { Span }
import ./state { State }
import ./thursday { with_window }

// Ann has until 07:32 on Sunday the 7th.
fn with_broken_upload(play: fn(Upload)) {
  with_window(scene => {
    upload = scene.broken_upload(scene.ann)
    pass("04T14:30:00")
    play(upload)
  })
}

// Enters a season that begins on that Sunday, and in which the office closes at 14:00.
fn enter_season(when: Str, opens: Str = "10:00") {
  calendar = calendar_json([season("2027-03-07", "2027-04-05", opens, "14:00")])
  jump_to(when)
  expect log_in("admin").put("/calendar", calendar).status() == 200
}

fn enter_outage(when: Str, from: Str, until: Str) {
  jump_to(when)
  expect record_outage(log_in("admin"), from, until).status() == 201
}

fn Upload.standing(self) -> (Text, Text) { (@show().text_at("status"), @deadline()) }

test "an outage that cost a late filing nothing doesn't revive it on a later calendar"
    with scenarios {
  with_broken_upload(upload => {
    enter_season("07T08:00:00")
    enter_outage("07T08:05:00", "04T13:00:00", "04T13:00:01")
    expect upload.standing() == ("late", march("07T07:32:00"))
    expect upload.send(0, 0).status() == 409 and upload.send(0, 0).text_at("error") == "too_late"
  })
}

test "an outage that's too short to revive a filing is still credited" with scenarios {
  with_broken_upload(upload => {
    enter_season("07T08:00:00")
    enter_outage("07T08:05:00", "04T14:10:00", "04T14:11:00")
    expect upload.standing() == ("late", march("07T07:33:00"))
    expect upload.show().int_at("calculation.outage_seconds") == 60
  })
}

test "a filing that an outage revives follows the latest calendar at once" with scenarios {
  with_broken_upload(upload => {
    enter_season("07T08:00:00")
    enter_outage("07T08:05:00", "07T07:30:00", "07T08:30:00")
    expect upload.standing() == ("extra_time", march("07T10:02:00"))
    jump_to("07T10:01:00")
    upload.send_all()
    expect upload.show().text_at("status") == "accepted"
  })
}

test "a revived filing keeps its deadline if no later calendar gives a later one" with scenarios {
  with_broken_upload(upload => {
    if each(false, true) { enter_season("07T08:00:00", opens: "06:00") }
    enter_outage("07T08:05:00", "07T07:30:00", "07T08:30:00")
    expect upload.standing() == ("extra_time", march("07T08:32:00"))
  })
}

test "the calendar in force needn't be the one that gave the deadline" with scenarios {
  with_broken_upload(upload => {
    enter_season("07T07:31:58", opens: "06:00")
    expect upload.show().int_at("calculation.calendar_version") == 0
    enter_season("07T08:00:00")
    power_loss()
    start([])

    // With the office open from 06:00, her time had run out before this began.
    enter_outage("07T08:05:00", "07T07:30:00", "07T08:30:00")
    expect upload.standing() == ("late", march("07T07:32:00"))
  })
}

test "an outage that leaves a filing late doesn't change when it became late" with scenarios {
  with_broken_upload(upload => {
    enter_season("07T07:32:00")
    enter_outage("07T08:05:00", "04T14:10:00", "04T14:11:00")
    enter_outage("07T08:06:00", "04T14:11:00", "04T14:12:00")
    expect upload.standing() == ("late", march("07T07:34:00"))
  })
}

test "a filing that's late a second time is credited on the calendar of that time" with scenarios {
  with_broken_upload(upload => {
    enter_season("07T08:00:00", opens: "06:00")
    enter_outage("07T08:05:00", "07T07:30:00", "07T08:30:00")
    enter_season("07T09:00:00")
    enter_outage("07T09:05:00", "07T08:30:00", "07T09:30:00")
    expect upload.standing() == ("late", march("07T08:32:00"))
  })
}

// This is the one exception to NOTES.md's rule 19.
test "an outage isn't credited on an earlier calendar that a filing had time under" with scenarios {
  with_window(scene => {
    sunday_off = calendar_json(holidays: [holiday("2027-03-07", "2027-03-07")])
    expect scene.admin.put("/calendar", sunday_off).status() == 200
    upload = begin_upload(scene.ann, scene.window, [960_000])
    jump_to("04T14:29:00")
    expect refusal(upload.send_bytes(0, 0, "?")) == (422, "mismatch")
    pass("04T14:30:00")
    expect upload.deadline() == march("08T07:32:00")

    is_kept_in_time = each(true, false)
    if is_kept_in_time {
      enter_outage("08T07:00:00", "08T07:30:00", "08T07:40:00")
      expect upload.deadline() == march("08T07:42:00")
    }

    jump_to("08T07:35:00")
    expect scene.admin.put("/calendar", calendar_json()).status() == 200
    enter_outage("08T08:00:00", "08T07:00:00", "08T08:30:00")
    (status, deadline) = if is_kept_in_time {
      ("late", "08T07:42:00")
    } else {
      ("extra_time", "08T08:32:00")
    }

    expect upload.standing() == (status, march(deadline))
  })
}

fn State.filing(self) -> Filing { @filings.get("f") else panic("it's never removed") }

// An outage is placed by its distance from the first deadline.
type News = calendar(Office) | outage(Slots, Length) | pause(Length)

// This needs no model. It gives the same outages to two states, and new calendars to just one.
test "an outage revives a late filing exactly if it would have with no calendar since" (
  in_time: List<Office>,
  since: List<News>,
) {
  closing = at("01T14:30:00")
  var changed = State {}, filing = Filing("ann", "w", closing, [9600], closing - slot)
  changed.windows.insert("w", sample_window())
  deadlines.credit_attempt(changed, edit filing, closing - 1, closing)
  changed.filings.insert("f", filing)
  for office in in_time { add_calendar(edit changed, office.json(), closing) }

  first_deadline = changed.filing().deadline()
  var unchanged = copy changed, now = first_deadline
  for news in since {
    match news {
      :calendar(office) => add_calendar(edit changed, office.json(), now)
      :outage(offset, length) => {
        start = first_deadline + offset * slot
        span = Span { start, end: start + length.slots * slot }
        add_outage(edit changed, span, now)
        add_outage(edit unchanged, span, now)
      }
      :pause(length) => now += length.slots * slot
    }

    if now < unchanged.filing().deadline() {
      expect changed.filing().deadline() >= unchanged.filing().deadline()
      return
    }

    expect changed.filing().deadline() == unchanged.filing().deadline()
  }
}
