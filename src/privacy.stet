// Proves that the reply to showing or deleting a verdict doesn't depend on anyone else's verdicts.
// Nothing calls this code. The list and the quota walk rows or read an index, which a proof can't
// compare, so privacy.tests and test/quota.py test those.
import error
import server/private_rows { Private }
import ./access { Viewer }
import ./state { SavedVerdict, State }
import ./verdicts

// Saves, replaces or deletes the verdict under one key.
pub data Secret { owner: Text, id: Text, verdict: Private<SavedVerdict>? }

fn apply(edit stored: State, secret: Secret) {
  key = (secret.owner, secret.id)
  if secret.verdict is some(row) {
    stored.verdicts.put(key, row)
  } else {
    stored.verdicts.remove(key)
  }
}

// A refusal could give a secret away too, so it's compared as a reply is.
type Told<T> = reply(T) | refusal(error.Error)

fn told<T>(answer: fn() -> T fails error.Error) -> Told<T> {
  :reply(answer() catch e { return :refusal(e) })
}

pub fn showing_keeps_secret(
  edit stored: State,
  viewer: Viewer,
  id: Str,
  start: Size,
  secret: Secret,
) -> ProofOnly<Bool> fails nothing {
  require secret.owner != viewer.id()
  claim result

  before = told(() => verdicts.shown(stored, viewer, id, start))
  apply(edit stored, secret)
  after = told(() => verdicts.shown(stored, viewer, id, start))
  proof_only(identical(before, after))
}

pub fn deleting_keeps_secret(
  edit stored: State,
  member_id: Str,
  id: Str,
  secret: Secret,
) -> ProofOnly<Bool> fails nothing {
  require secret.owner != member_id
  claim result

  var changed = copy stored

  // allow(lost-edit): only the replies are compared.
  apply(edit changed, secret)
  before = told(() => verdicts.remove(edit stored, member_id, id))
  after = told(() => verdicts.remove(edit changed, member_id, id))
  proof_only(identical(before, after))
}
