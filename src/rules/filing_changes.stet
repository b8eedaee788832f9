// The ways in which a rule can look at the filings that a change touches.
import ../filing { Filing }
import ../state { State }

// Whether `rule` holds of each filing that the change edits, as it was and as it is.
pub fn all_edits(before: State, after: State, rule: fn(Filing, Filing) -> Bool) -> Bool {
  after.filings.all_changes(before.filings, (_, was, is_now) => match (was, is_now) {
    (some(earlier), some(later)) => rule(earlier, later)
    else => true
  })
}

// Whether `rule` holds of each filing that the change adds, and its id.
pub fn all_new(before: State, after: State, rule: fn(Text, Filing) -> Bool) -> Bool {
  after.filings.all_changes(before.filings, (id, was, is_now) => match (was, is_now) {
    (none, some(added)) => rule(id, added)
    else => true
  })
}

// Whether `rule` holds of each filing that the change removes.
pub fn all_removed(before: State, after: State, rule: fn(Filing) -> Bool) -> Bool {
  after.filings.all_changes(before.filings, (_, was, is_now) => match (was, is_now) {
    (some(removed), none) => rule(removed)
    else => true
  })
}

// Whether `rule` holds of each filing that the change supersedes, as it was.
pub fn all_superseded(before: State, after: State, rule: fn(Filing) -> Bool) -> Bool {
  all_edits(before, after, (earlier, later) => {
    later.is_superseded == earlier.is_superseded or rule(earlier)
  })
}
