// The stored data, and the rules that it follows. Rows are kept in memory, and each change is
// synced to a log on disk before its response is sent.
import server/private_rows { Private }
import server/saved_state { Tx }
import server/store
import ./profile { Profile }
import ./setup { Setup }
import ./summary { Summary }
import ./sweep { Sweep }

// The most runs and sweeps that a member may keep, counted together.
const quota = 500

// A rule's message has to be a literal, so it can't be made from the constant.
const over_quota: Literal = "You have 500 runs, counting sweeps. Delete one to make room."
expect over_quota.contains(" {quota} ")

pub data Run { setup: Setup, summary: Summary, profile: Profile, created_at: Moment }

// A row is a run or a sweep, and its key is its owner and its id. Only access.stet can look inside
// one.
pub type State {
  pub runs: store.Table<(Text, Text), Private<Run>> = store.Table(),
  pub sweeps: store.Table<(Text, Text), Private<Sweep>> = store.Table(),
}

pub State is store.Tables

pub const database = saved_state.Database<State>.new()

// Deletes a removed member's runs and sweeps. The library calls it as that member.
pub fn State.remove_member(edit self, edit tx: Tx, _member_id: Str) {
  State { runs: _, sweeps: _ } = self  // A new table won't compile until it's listed here.
  _ = @runs.remove_range(:under(tx.user_id))
  _ = @sweeps.remove_range(:under(tx.user_id))
}

fn State.quota_used(self, member: Str) -> Int {
  @runs.count_under(member) + @sweeps.count_under(member)
}

pub State is saved_state.Stored {
  keeps_members = true

  // This runs after every change, whichever route made it. If a rule is broken, nothing is saved.
  fn rules(before: State, after: State, edit tx: Tx) {
    State { runs, sweeps } = after  // A new table won't compile until it's listed here.

    only_own_rows = runs.all_changes(before.runs, ((owner, _), _, _) => owner == tx.user_id)
      and sweeps.all_changes(before.sweeps, ((owner, _), _, _) => owner == tx.user_id)
    kept_only_own_rows = tx.keeps_rule("a member can change only their own rows", only_own_rows)
    proved require kept_only_own_rows

    // A row's owner decides who can read it.
    true_owner = runs.all_new_values(before.runs, row => row.owner, id => id == tx.user_id)
      and sweeps.all_new_values(before.sweeps, row => row.owner, id => id == tx.user_id)
    kept_true_owner = tx.keeps_rule("a row belongs to the member who made it", true_owner)
    proved require kept_true_owner

    never_edited = runs.all_changes(before.runs, (_, was, now) => was is none or now is none)
      and sweeps.all_changes(before.sweeps, (_, was, now) => was is none or now is none)
    kept_never_edited = tx.keeps_rule("a saved row is never edited", never_edited)
    proved require kept_never_edited

    used = after.quota_used(tx.user_id)
    within_quota = used <= quota or used <= before.quota_used(tx.user_id)
    tx.guard_rule("a member keeps within the quota", within_quota, message: over_quota)
  }
}
