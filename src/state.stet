// The stored data, and the rules that it follows. Rows are kept in memory, and each change is
// synced to a log on disk before its response is sent.
import server/private_rows { Private }
import server/saved_state { Tx }
import server/store
import ./profile { Profile }
import ./setup { Setup }
import ./summary { Summary }
import ./sweep { Sweep }

const max_runs_per_member = 500  // A sweep counts as one.

pub data Run { setup: Setup, summary: Summary, profile: Profile, created_at: Moment }

// A row's key is its owner and its id. Only access.stet can look inside one.
pub type State {
  pub runs: store.Table<(Text, Text), Private<Run>> = store.Table(),
  pub sweeps: store.Table<(Text, Text), Private<Sweep>> = store.Table(),
}

pub State is store.Tables

pub const database = saved_state.Database<State>.new()

// Deletes a removed member's runs and sweeps. The library calls it as that member.
pub fn State.remove_member(edit self, edit tx: Tx, _member_id: Str) {
  State { runs: _, sweeps: _ } = self  // A new table won't compile until it's listed here.
  _ = @runs.remove_range(:under(tx.user_id))
  _ = @sweeps.remove_range(:under(tx.user_id))
}

fn State.quota_used(self, member: Str) -> Int {
  @runs.count_under(member) + @sweeps.count_under(member)
}

pub State is saved_state.Stored {
  keeps_members = true

  // This runs after every change, whichever route made it. If a rule is broken, nothing is saved.
  // Each rule about runs holds for sweeps too.
  fn rules(before: State, after: State, edit tx: Tx) {
    State { runs, sweeps } = after  // A new table won't compile until it's listed here.

    only_own_runs = runs.all_changes(before.runs, ((owner, _), _, _) => owner == tx.user_id)
      and sweeps.all_changes(before.sweeps, ((owner, _), _, _) => owner == tx.user_id)
    kept_only_own_runs = tx.keeps_rule("a member can change only their own runs", only_own_runs)
    proved require kept_only_own_runs

    // A row's owner decides who can read it.
    true_owner = runs.all_new_values(before.runs, row => row.owner, id => id == tx.user_id)
      and sweeps.all_new_values(before.sweeps, row => row.owner, id => id == tx.user_id)
    kept_true_owner = tx.keeps_rule("a run belongs to the member who made it", true_owner)
    proved require kept_true_owner

    never_edited = runs.all_changes(before.runs, (_, was, now) => was is none or now is none)
      and sweeps.all_changes(before.sweeps, (_, was, now) => was is none or now is none)
    kept_never_edited = tx.keeps_rule("a saved run is never edited", never_edited)
    proved require kept_never_edited

    run_count = after.quota_used(tx.user_id)
    tx.guard_rule(
      "a member has at most 500 runs",
      run_count <= max_runs_per_member or run_count <= before.quota_used(tx.user_id),
      message: "You have 500 runs, counting sweeps. Delete one to make room.",
    )
  }
}
