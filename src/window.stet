// A call for filings, which closes when the office does on its due date.
import ./calendar { Calendar, Date, Label }
import ./extra_time { Policy }
import ./riyadh { Instant }

pub data Window {
  title: Label,
  due_on: Date,
  policy: Policy,
  closing: Instant,
  is_sealed: Bool = false,     // It's for a tender, and its filings are bids.
  first_title: Label? = none,  // the one that it was made with, once that has been corrected
}

pub fn Window.original_title(self) -> Label { @first_title else @title }

pub fn Window.retitle(edit self, title: Label) {
  @first_title = @original_title()
  @title = title
}

pub fn Window.is_open(self, now: Instant) -> Bool { now < @closing }

// Moves the closing to suit a new calendar, which neither reopens a window nor closes one at once.
pub fn Window.follow(edit self, calendar: Calendar, now: Instant) {
  claim self == Window { ..old self, closing: @closing }
  claim if now < old @closing { now < @closing } else { @closing == old @closing }

  closing = calendar.closing_for(@due_on)
  if @is_open(now) and now < closing { @closing = closing }
}
