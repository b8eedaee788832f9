// One applicant's upload: which blocks have arrived, and how long the rest may take.
import server/store
import ./calendar { Label }
import ./declaration { Verified }
import ./extra_time { Conditions, Extension, Policy, Progress }
import ./riyadh { Instant }
import ./window { Window }

pub type Filing {
  pub readonly applicant: Text,
  pub readonly window: Text,
  pub readonly declared_at: Instant,
  pub readonly closing: Instant,  // the latest that the window has had since the declaration
  pub readonly total_bytes: Size,
  pub readonly outstanding: List<Size>,        // each block's size, or 0 once it has arrived
  pub readonly attempted_at: Instant? = none,  // when its earliest attempt at a block began
  pub readonly started_at: Instant? = none,    // the same, of the blocks that have arrived
  pub readonly extension: Extension? = none,
  pub readonly accepted_at: Instant? = none,

  // The version of the last calendar under which it had time, from its first calculation on. That
  // needn't be the one that gave its deadline.
  pub readonly last_calendar: Int? = none,

  pub readonly is_superseded: Bool = false,  // It's a bid that was accepted, and then replaced.

  // Its window's title when it was accepted. An earlier release didn't save that.
  pub readonly window_title: Label? = none,
}
  claim if @is_superseded { @accepted_at is not none }
  claim if @attempted_at is some(at) { at < @closing }
  claim if @extension is some(extension) {
    extension.progress.closing == @closing and extension.deadline >= @closing
  }
  claim if @accepted_at is some(at) {
    at < (@extension?.deadline else @closing) and @outstanding.all(size => size == 0)
  }

pub Filing is store.Row
pub Filing is Equal

pub fn Filing.new(
  applicant: Str,
  window: Str,
  closing: Instant,
  take block_sizes: List<Size>,
  now: Instant,
) -> Filing {
  Filing {
    applicant,
    window,
    declared_at: now,
    closing,
    total_bytes: block_sizes.sum(),
    outstanding: block_sizes,
  }
}

pub fn Filing.deadline(self) -> Instant {
  claim result >= @closing
  claim if @extension is some(extension) {
    result == extension.deadline
  } else {
    result == @closing
  }

  @extension?.deadline else @closing
}

pub fn Filing.remaining_bytes(self) -> Size { @outstanding.sum() }

pub fn Filing.received_bytes(self) -> Size { @total_bytes - @remaining_bytes() }

pub fn Filing.has_block(self, number: Size) -> Bool { @outstanding[number] == 0 }

// The releases that didn't save a filing's title couldn't correct a window's either.
pub fn Filing.receipt_title(self, window: Window) -> Label {
  @window_title else window.original_title()
}

// A filing is `calculating` from its closing until `review` has given it its extra time.
pub type Status = uploading | calculating | extra_time | late | accepted | superseded

pub fn Filing.status(self, now: Instant) -> Status {
  if @is_superseded { return :superseded }
  if @accepted_at is not none { return :accepted }
  match @extension {
    none => if now < @closing { :uploading } else { :calculating }
    some(extension) => if now < extension.deadline { :extra_time } else { :late }
  }
}

// The version of the calendar that was in force when this filing became late, or none if it isn't
// late. An earlier release didn't save that, so its calculation's calendar then stands in.
pub fn Filing.late_under(self, now: Instant) -> Int? {
  claim (result is not none)
    == (@accepted_at is none and @extension is some(given) and now >= given.deadline)
  claim if result is not none and @last_calendar is not none { result == @last_calendar }

  if @status(now) is :late { @last_calendar else @extension?.calendar_version } else { none }
}

// Notes the latest calendar, if the filing is in its extra time.
pub fn Filing.note_calendar(edit self, version: Int, now: Instant) {
  if @status(now) is :extra_time { @last_calendar = version }
}

// Takes the window's new closing, if that's later and this filing's own hasn't passed.
pub fn Filing.postpone(edit self, closing: Instant, now: Instant) {
  claim self == Filing { ..old self, closing: @closing } and @deadline() >= (old self).deadline()

  if @status(now) is :uploading { @closing = max(@closing, closing) }
}

// How far the upload had come by closing, or so far.
fn Filing.progress(self) -> Progress {
  // No block is taken between closing and the first review, so that one sees the state at closing.
  progress = @extension?.progress else Progress {
    declared_at: @declared_at,
    started_at: @started_at,
    closing: @closing,
    received_bytes: @received_bytes(),
    remaining_bytes: @remaining_bytes(),
  }

  if progress.received_bytes > 0 { return progress }
  Progress { ..progress, started_at: @attempted_at }
}

// Calculates the extra time, once closing has passed. An earlier calculation stands unless the new
// one gives a later deadline, or the same one from an attempt that the earlier one missed.
pub fn Filing.review(edit self, policy: Policy, conditions: Conditions, now: Instant) {
  claim self == Filing { ..old self, extension: @extension, last_calendar: @last_calendar }
  claim @deadline() >= (old self).deadline() and @status(now) is not :calculating
  claim if (old self).status(now) is :uploading | :accepted | :superseded { self == old self }
  claim if @extension != old @extension {
    @extension is some(extension)
      and extension.extra_seconds <= policy.cap_seconds
      and extension.extra_seconds == conditions.calendar.count_open(@closing, @deadline())
  }

  // With no whole block in by closing, an attempt earns time, and nothing else earns transfer time.
  spec at_closing = (old self).progress()
  claim if @status(now) is :extra_time | :late and at_closing.received_bytes == 0 {
    if @attempted_at is none {
      @extension == old @extension or @extension?.transfer is none
    } else {
      @deadline() > @closing or policy.cap_seconds == 0 or at_closing.remaining_bytes == 0
    }
  }

  if @status(now) is :uploading | :accepted | :superseded { return }

  if @status(now) is :calculating { @last_calendar = conditions.calendar_version }

  extension = extra_time.calculate(policy, @progress(), conditions)
  if extension.deadline > @deadline()
      or (extension.deadline == @deadline() and @extension?.progress != extension.progress) {
    @extension = extension
  }

  @note_calendar(conditions.calendar_version, now)
}

// Whether an attempt that began then is what puts this upload under way.
pub fn Filing.is_started_by(self, began_at: Instant) -> Bool {
  @accepted_at is none
    and began_at < (@attempted_at else @closing)
    and @progress().received_bytes == 0
}

// Records that the applicant began to send a declared block, whatever becomes of it. Closing may
// have passed by `now`, and the filing may even have been reviewed as one that hadn't begun.
pub fn Filing.attempt(
  edit self,
  began_at: Instant,
  policy: Policy,
  conditions: Conditions,
  now: Instant,
) {
  claim self == Filing {
    ..old self,
    attempted_at: @attempted_at,
    extension: @extension,
    last_calendar: @last_calendar,
  }

  // It changes nothing if it began too late, or if a whole block was in by closing.
  spec counts = began_at < (old @closing)
    and (old @accepted_at) is none
    and (old self).progress().received_bytes == 0
  claim if counts {
    @attempted_at == min((old @attempted_at) else began_at, began_at)
  } else {
    self == old self
  }

  if not @is_started_by(began_at) { return }
  @attempted_at = began_at
  @review(policy, conditions, now)
}

pub fn Filing.superseded(self) -> Filing {
  require @accepted_at is not none

  Filing { ..self, is_superseded: true }
}

pub data TooLate {}

// Marks a block as arrived, which began at `began_at`, and accepts the filing if it was the last.
// Sending a block again changes nothing, so a client whose reply was lost can always retry.
pub fn Filing.mark_arrived(
  edit self,
  verified: Verified,
  window_title: Label,
  began_at: Instant,
  now: Instant,
) {
  require @status(now) is not :calculating, verified.block.number < @outstanding.size
  spec is_new = old @outstanding[verified.block.number] > 0
  claim fails == (is_new and now >= (old self).deadline())
  claim if fails or not is_new { self == old self }
  claim if succeeds and is_new {
    @outstanding.size == (old @outstanding).size
      and (every i in 0..@outstanding.size {
        @outstanding[i] == if i == verified.block.number { 0 } else { (old @outstanding)[i] }
      })
      and (@accepted_at == some(now)) == @outstanding.all(size => size == 0)
  }

  claim @deadline() == (old self).deadline() and @applicant == old @applicant

  number = verified.block.number
  if @has_block(number) { return }
  if now >= @deadline() { fail TooLate {} }

  @outstanding[number] = 0
  @started_at = min(@started_at else began_at, began_at)
  if @outstanding.all(size => size == 0) {
    @accepted_at = now
    @window_title = window_title
  }
}

// Waits again for the blocks with these numbers and sizes, which had arrived. The upload stays
// under way, and keeps its deadline.
pub fn Filing.lose_blocks(edit self, lost: [(Size, Size)]) {
  require @accepted_at is none
  claim self == Filing { ..old self, outstanding: @outstanding, attempted_at: @attempted_at }
  claim @outstanding.size == (old @outstanding).size
    and every i, was in old @outstanding { was == 0 or @outstanding[i] == was }

  for (number, size) in lost {
    if @has_block(number) { @outstanding[number] = size }
  }

  // An earlier release saved no attempt, so the first block stands in for one.
  if @attempted_at is none and @started_at is some(at) and at < @closing { @attempted_at = at }
}
