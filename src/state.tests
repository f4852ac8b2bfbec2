// These tests break each rule in `State.rules` on purpose. The routes never do, so nothing else
// would notice if a rule were weakened or removed.
import ./samples { revision_by }

// Returns whether the rules let `user_id` make this edit, starting from a State in which Ann has
// one row in each table.
fn is_allowed(user_id: Str, make_edit: fn(edit State)) -> Bool {
  var before = State {}
  before.revisions.put(("a", 1), revision_by("ann"))
  before.verdicts.put(("ann", "v"), verdict_for("ann"))
  var after = copy before, tx = saved_state.fake_tx(user_id, Moment.epoch())
  make_edit(edit after)
  saved_state.run_rules(before, after, edit tx)
  tx.broken_rule is none
}

fn verdict_for(owner: Str, size: Size = 1) -> Private<SavedVerdict> {
  rule_set = Citation { id: "a", revision: 1, scholar: "ann", title: "Court meter" }
  Private(owner, SavedVerdict {
    title: none,
    created_at: Moment.epoch(),
    rule_set,
    document: "1".repeat(size),
  })
}

test "a scholar can add and remove only their own revisions" {
  expect is_allowed("ann", state => state.revisions.remove(("a", 1)))
  expect is_allowed("bo", state => state.revisions.put(("b", 1), revision_by("bo")))
  expect not is_allowed("bo", state => state.revisions.remove(("a", 1)))
  expect not is_allowed("bo", state => state.revisions.put(("b", 1), revision_by("ann")))
}

test "a published revision is never edited" {
  expect not is_allowed("ann", state => {
    _ = state.revisions.update(("a", 1), revision => revision.rules.title = "Another")
  })
}

test "a rule set grows by its owner's next revision, and is removed whole" {
  expect is_allowed("ann", state => state.revisions.put(("a", 2), revision_by("ann")))
  expect not is_allowed("ann", state => state.revisions.put(("a", 3), revision_by("ann")))
  expect not is_allowed("bo", state => state.revisions.put(("a", 2), revision_by("bo")))
  expect not is_allowed("ann", state => {
    state.revisions.put(("a", 2), revision_by("ann"))
    state.revisions.remove(("a", 1))
  })
}

fn add_rule_sets(edit state: State, count: Int) {
  for i in 0..count { state.revisions.put(("{i}", 1), revision_by("ann")) }
}

test "a scholar has at most 1,000 revisions" {
  expect is_allowed("ann", state => add_rule_sets(edit state, 999))
  expect not is_allowed("ann", state => add_rule_sets(edit state, 1_000))
}

fn add_padded(edit state: State, count: Int, word_count: Size) {
  var revision = revision_by("bo")
  revision.rules.sounds.unstressed_words = List.filled(word_count, "eptir")
  for number in 1..=count { state.revisions.put(("b", number), revision) }
}

// The sample rules take about 800 bytes, and each word takes 8 more.
test "a scholar has at most 8 MiB of revisions, which is 1,000 that list 900 words each" {
  expect is_allowed("bo", state => add_padded(edit state, 1_000, 900))
  expect not is_allowed("bo", state => add_padded(edit state, 1_000, 1_000))
}

test "a scholar who already has more can still withdraw some, but can't add any" {
  var before = State {}, tx = saved_state.fake_tx("bo", Moment.epoch())
  add_padded(edit before, 2, 600_000)
  before.revisions.put(("c", 1), revision_by("bo"))
  var after = copy before
  adds = each(true, false)
  if adds {
    after.revisions.put(("c", 2), revision_by("bo"))
  } else {
    after.revisions.remove(("c", 1))
  }

  saved_state.run_rules(before, after, edit tx)
  expect (tx.broken_rule is not none) == adds
}

test "a researcher can add and remove only their own verdicts" {
  expect is_allowed("ann", state => state.verdicts.remove(("ann", "v")))
  expect not is_allowed("bo", state => state.verdicts.remove(("ann", "v")))
  expect not is_allowed("bo", state => state.verdicts.put(("ann", "w"), verdict_for("bo")))
  expect not is_allowed("bo", state => state.verdicts.put(("bo", "w"), verdict_for("ann")))
}

test "a verdict is never edited" {
  expect not is_allowed("ann", state => state.verdicts.put(("ann", "v"), verdict_for("ann", 2)))
}

test "a researcher has at most 128 MiB of verdicts" {
  expect is_allowed("bo", state => state.verdicts.put(("bo", "w"), verdict_for("bo", 128 << 20)))
  expect not is_allowed(
    "ann",
    state => state.verdicts.put(("ann", "w"), verdict_for("ann", 128 << 20)),
  )
}

test "a removed member's rows are deleted, and nobody else's are" {
  var state = State {}, tx = saved_state.fake_tx("ann", Moment.epoch())
  for owner in ["ann", "bo"] {
    state.revisions.put((owner, 1), revision_by(owner))
    state.verdicts.put((owner, "v"), verdict_for(owner))
  }

  _ = state.remove_member(edit tx, "ann")
  expect state.revisions.all().keys() == [("bo", 1)]
    and state.verdicts.all().keys() == [("bo", "v")]
}

// Everyone else's writes wait for each change, and a quota can hold 200,000 small verdicts.
test "a removed member's verdicts are deleted a batch at a time" {
  var state = State {}, tx = saved_state.fake_tx("ann", Moment.epoch())
  for i in 0..2_500 { state.verdicts.put(("ann", "{i}"), verdict_for("ann")) }
  for left in [1_500, 500, 0] {
    expect state.remove_member(edit tx, "ann") and state.verdicts.size() == left
  }

  expect not state.remove_member(edit tx, "ann")
}
