// The stored data, and the rules that every change to it has to pass.
import server/saved_state { Tx }
import server/store
import ./access { Role }
import ./calendar { Label }
import ./spans { Span }

// A time when applicants couldn't upload. Records may overlap.
pub data Outage { span: Span, reason: Label, recorded_by: Text }

pub type State { pub outages: store.Table<Text, Outage> = store.Table() }
pub State is store.Tables

pub const database = saved_state.Database<State>.new()

pub State is saved_state.Stored {
  keeps_members = true

  fn rules(before: State, after: State, edit tx: Tx) {
    // A new table won't compile until it's listed here.
    State { outages } = after

    is_clerk = tx.role >= Role.clerk.rank
    tx.guard_rule(
      "only staff record outages",
      outages.all_changes(before.outages, (_, _, _) => is_clerk),
    )
  }
}
