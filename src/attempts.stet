// Records that an applicant began to send a block, which puts their upload under way whatever
// becomes of the block.
import error
import server/http { SignedIn }
import server/rules
import ./access
import ./deadlines
import ./riyadh { Instant }
import ./state { database }

// An attempt that the store couldn't take as it began, as on a full disk.
pub type Unrecorded { caller: SignedIn<Text>, id: Text, began_at: Instant }

// Returns none once the attempt is on record. A fault in the store doesn't stop the upload, so then
// this returns the attempt, to be passed to `retry` however the body ends.
pub fn try_to_record(caller: SignedIn<Text>, id: Str, began_at: Instant) -> Unrecorded? {
  record(caller, id, began_at) catch error.Error { status: 500..=599, .. } {
    return Unrecorded { caller, id, began_at }
  }

  none
}

// It's safe to repeat, and does nothing if there's no such attempt.
pub fn retry(unrecorded: Unrecorded?) {
  if unrecorded is some(attempt) { record(attempt.caller, attempt.id, attempt.began_at) }
}

fn record(caller: SignedIn<Text>, id: Str, began_at: Instant) {
  database.change(rules.caller(caller), (state, tx) => {
    tx.allow_when_full()  // It adds a few bytes to a row, and the applicant's time depends on it.
    var filing = access.own(state, tx.user_id, id)
    deadlines.credit_attempt(state, edit filing, began_at, tx.now.seconds())
    state.filings.put(id, filing)
  })
}
