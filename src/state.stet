// The stored data, and the rules that it follows. Rows are kept in memory, and each change is
// synced to a log on disk before its response is sent.
import server/saved_state { Tx }
import server/store
import ./rules { Rules }

const max_revisions = 1_000

// One published state of a rule set. `owner` is the scholar's member id, and `scholar` their name.
pub data Revision { owner: Text, scholar: Text, published_at: Moment, rules: Rules }

pub data RevisionIndexes { owner: store.Index<Text> }

pub RevisionIndexes is store.Indexes<(Text, Int), Revision> {
  fn add_keys(edit self, _key: (Text, Int), revision: Revision) { @owner.add(revision.owner) }
}

pub type State {
  // The key is the rule set's id and the revision's number, which counts from 1.
  pub revisions: store.Table<(Text, Int), Revision, store.InMemory, RevisionIndexes> =
    store.Table(),
}

pub State is store.Tables

pub const database = saved_state.Database<State>.new()

// Deletes a removed member's rows. The library calls it as that member.
pub fn State.remove_member(edit self, edit tx: Tx, _member_id: Str) {
  State { revisions: _ } = self  // A new table won't compile until it's listed here.
  for key in @revisions.all_with_key(it => it.owner, tx.user_id).keys() { @revisions.remove(key) }
}

pub State is saved_state.Stored {
  keeps_members = true

  // This runs after every change, whichever route made it. If a rule is broken, nothing is saved.
  fn rules(before: State, after: State, edit tx: Tx) {
    State { revisions } = after  // A new table won't compile until it's listed here.

    only_own_revisions = revisions.all_old_rows(before.revisions, row => row.owner == tx.user_id)
      and revisions.all_new_values(before.revisions, row => row.owner, id => id == tx.user_id)
    tx.guard_rule("a scholar can add and remove only their own revisions", only_own_revisions)

    revisions_are_fixed =
      revisions.all_changes(before.revisions, (_, was, now) => was is none or now is none)
    tx.guard_rule("a published revision is never edited", revisions_are_fixed)

    revision_count = revisions.count_by(it => it.owner, tx.user_id)
    tx.guard_rule(
      "a scholar has at most 1,000 revisions",
      revision_count <= max_revisions,
      message: "You have too many revisions. Withdraw a rule set first.",
    )
  }
}
