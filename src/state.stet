// The stored data, and the rules that it follows. Rows are kept in memory, and each change is
// synced to a log on disk before its response is sent.
import json { Json }
import server/private_rows { Private }
import server/saved_state { Tx }
import server/store
import ./rules { Rules }

const max_revisions = 1_000
const max_rules_bytes = 8 << 20  // Short spellings take up to 15 times as much memory as JSON.
const max_verdict_bytes = 128 << 20

// One published state of a rule set. `owner` is the scholar's member id, and `scholar` their name.
pub data Revision { owner: Text, scholar: Text, published_at: Moment, rules: Rules }

// `owner` adds up the rules' sizes. `first` has each rule set once, by its scholar's name and id.
pub data RevisionIndexes { owner: store.Index<Text>, first: store.Index<(Text, Text)> }

pub RevisionIndexes is store.Indexes<(Text, Int), Revision> {
  fn add_keys(edit self, key: (Text, Int), revision: Revision) {
    @owner.add_amount(revision.owner, json.encode(revision.rules).size)
    if key.1 == 1 { @first.add((revision.scholar, key.0)) }
  }
}

// A revision with the id and the number that it's stored under. Only `State.revision` makes one, so
// its rules can't be applied under another's name.
pub type Published {
  pub readonly id: Text,
  pub readonly number: Int,
  pub readonly revision: Revision,
}

// How a verdict names the revision that produced it.
pub data Citation is Json { id: Text, revision: Int, scholar: Text, title: Text }

pub fn Citation.of(published: Published) -> Citation {
  Citation {
    id: published.id,
    revision: published.number,
    scholar: published.revision.scholar,
    title: published.revision.rules.title,
  }
}

// `document` is the verdict's JSON, so that no later version of the program changes what it says.
pub data SavedVerdict { title: Text?, created_at: Moment, rule_set: Citation, document: Text }

pub data VerdictIndexes { bytes: store.Index<Text> }

pub VerdictIndexes is store.Indexes<(Text, Text), Private<SavedVerdict>> {
  fn add_keys(edit self, key: (Text, Text), stored: Private<SavedVerdict>) {
    @bytes.add_amount(key.0, stored.read_for_index(@bytes).document.size)
  }
}

pub type State {
  // The key is the rule set's id and the revision's number, which counts from 1.
  pub revisions: store.Table<(Text, Int), Revision, store.InMemory, RevisionIndexes> =
    store.Table(),

  // The key is the researcher's member id and the verdict's id.
  pub verdicts: store.Table<(Text, Text), Private<SavedVerdict>, store.InMemory, VerdictIndexes> =
    store.Table(),
}

pub State is store.Tables

pub const database = saved_state.Database<State>.new()

// Returns a rule set's revision. Without a number, that's the latest one.
pub fn State.revision(self, id: Str, number: Int? = none) -> Published? {
  claim if result is some(found) {
    found.id == id and @revisions.row((found.id, found.number)) == found.revision
  }

  claim if number is some(asked) {
    result?.number == if @revisions.row((id, asked)) is none { none } else { number }
  }

  wanted = number else @revisions.count_under(id)
  Published { id, number: wanted, revision: try @revisions.get((id, wanted)) }
}

// Deletes a batch of a removed member's rows, and returns whether there may be more. The library
// calls it as that member.
pub fn State.remove_member(edit self, edit tx: Tx, _member_id: Str) -> Bool {
  State { revisions: _, verdicts: _ } = self  // A new table won't compile until it's listed here.
  for key in @revisions.all_with_key(it => it.owner, tx.user_id).keys() { @revisions.remove(key) }
  not @verdicts.remove_range(:under(tx.user_id), limit: 1_000).is_empty()
}

pub State is saved_state.Stored {
  keeps_members = true

  // This runs after every change, whichever route made it. If a rule is broken, nothing is saved.
  fn rules(before: State, after: State, edit tx: Tx) {
    State { revisions, verdicts } = after  // A new table won't compile until it's listed here.

    only_own_revisions = revisions.all_old_rows(before.revisions, row => row.owner == tx.user_id)
      and revisions.all_new_values(before.revisions, row => row.owner, id => id == tx.user_id)
    kept_only_own_revisions =
      tx.keeps_rule("a scholar can add and remove only their own revisions", only_own_revisions)
    proved require kept_only_own_revisions

    revisions_are_fixed =
      revisions.all_changes(before.revisions, (_, was, now) => was is none or now is none)
    kept_revisions_are_fixed =
      tx.keeps_rule("a published revision is never edited", revisions_are_fixed)
    proved require kept_revisions_are_fixed

    // Together with the rule above, this keeps a number from being used for other rules later.
    revisions_are_in_order = revisions.all_changes(before.revisions, ((id, number), _, now) => {
      if now is some(added) {
        number == 1 or (revisions.get((id, number - 1)) is some(last) and last.owner == added.owner)
      } else {
        revisions.count_under(id) == 0
      }
    })

    tx.guard_rule(
      "a rule set grows by its owner's next revision, and is removed whole",
      revisions_are_in_order,
    )

    revision_count = revisions.count_by(it => it.owner, tx.user_id)
    tx.guard_rule(
      "a scholar has at most 1,000 revisions",
      revision_count <= max_revisions,
      message: "You have too many revisions. Withdraw a rule set first.",
    )

    // A scholar who saved more before there was a limit can still do anything but add to it.
    rules_bytes = revisions.sum_by(it => it.owner, tx.user_id)
    tx.guard_rule(
      "a scholar has at most 8 MiB of revisions",
      rules_bytes <= max(max_rules_bytes, before.revisions.sum_by(it => it.owner, tx.user_id)),
      message: "Your revisions take too much room. Withdraw a rule set first.",
    )

    only_own_verdicts = verdicts.all_changes(
      before.verdicts,
      ((owner, _), _, _) => owner == tx.user_id,
    ) and verdicts.all_new_values(before.verdicts, row => row.owner, id => id == tx.user_id)
    kept_only_own_verdicts =
      tx.keeps_rule("a researcher can add and remove only their own verdicts", only_own_verdicts)
    proved require kept_only_own_verdicts

    verdicts_are_fixed =
      verdicts.all_changes(before.verdicts, (_, was, now) => was is none or now is none)
    kept_verdicts_are_fixed = tx.keeps_rule("a verdict is never edited", verdicts_are_fixed)
    proved require kept_verdicts_are_fixed

    tx.guard_rule(
      "a researcher has at most 128 MiB of verdicts",
      verdicts.sum_by(it => it.bytes, tx.user_id) <= max_verdict_bytes,
      message: "Your verdicts take too much room. Delete some first.",
    )
  }
}
