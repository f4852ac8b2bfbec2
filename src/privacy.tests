// Each test plays a scene in two worlds that differ in one secret, and fails if an outsider is sent
// anything different. They compare:
// 1. Ann having a verdict with her having none, apart from a shift of milliseconds.
// 2. Ann having it with Eve having it, to the millisecond.
// 3. Two stanzas that Ann could have submitted, to the millisecond.
// 4. A small verdict with none, while outsiders submit under Ann's idempotency key.
import net
import server/scenarios { anonymous }
import server/two_worlds
import ./main
import ./scenes { publish, sign_up, submission, submission_of, with_key }
import ./ticks { Ticks }

fn with_server(scenario: fn()) { scenarios.run(main.main, scenario) }

// Each saved byte brings the store's next housekeeping nearer, which Bo may notice (see NOTES.md).
// `Ticks` sets that aside, and replies are still compared byte for byte.
test "nobody else can tell that Ann has a verdict" with scenarios {
  set_time_limit(5m)
  two_worlds.run(with_ticking_server, worlds => {
    (ann, bo) = (sign_up("ann"), sign_up("bo"))
    body = submission(publish(bo))
    expect bo.post("/verdicts", body).status() == 201
    _ = worlds.secretly(owner: ann, outsiders: [bo, anonymous()], () => ann.post("/verdicts", body))
  })
}

fn with_ticking_server(scenario: fn()) {
  // allow(unused-provider): `Ticks` finds the next tick by the scene's own clock.
  scenarios.run(() => with Clock, Random, net.Net = Ticks {} { main.main() }, scenario)
}

// Both worlds save as many bytes, so here not even a millisecond may differ.
test "nobody else can tell whether Ann or Eve has a verdict" with scenarios {
  set_time_limit(5m)
  two_worlds.run(with_server, worlds => {
    (ann, bo, eve) = (sign_up("ann"), sign_up("bo"), sign_up("eve"))
    body = submission(publish(bo))
    expect bo.post("/verdicts", body).status() == 201
    _ = worlds.secretly_either(
      owner: ann,
      outsiders: [bo, anonymous()],
      () => ann.post("/verdicts", body),
      () => eve.post("/verdicts", body),
    )
  })
}

// The others hide that a verdict exists, and this one hides what it says.
test "nobody else can tell which of two stanzas Ann submitted" with scenarios {
  set_time_limit(5m)
  two_worlds.run(with_server, worlds => {
    (ann, bo) = (sign_up("ann"), sign_up("bo"))
    body = submission(publish(bo))
    expect bo.post("/verdicts", body).status() == 201
    _ = worlds.secretly_either(
      owner: ann,
      outsiders: [bo, anonymous()],
      () => ann.post("/verdicts", body),
      () => ann.post("/verdicts", body.replace("jafnan", "jafnar")),
    )
  })
}

const least_rules = `{"title":"t","sounds":{"vowels":["a"]},"meters":[{"name":"dróttkvætt",`
  + `"odd_lines":{"syllables":{"min":0,"max":9}},"even_lines":{"syllables":{"min":0,"max":9}}}]}`

const least_stanza = `{"manuscripts":["A","B"],"lines":[["a"],["a"]]}`

// Its rows are small, so that the outsiders' writes don't reach that housekeeping.
// test/quota.py tries the same with a full quota.
test "nobody can tell that Ann has a verdict by submitting their own, even under her key"
    with scenarios {
  set_time_limit(5m)
  two_worlds.run(with_server, worlds => {
    (ann, bo, cy) = (sign_up("ann"), sign_up("bo"), sign_up("cy"))
    body = submission_of(bo.post("/rule-sets", least_rules).text_at("id"), least_stanza)
    for client in [bo, cy] { expect client.post("/verdicts", body).status() == 201 }
    _ = worlds.secretly(
      owner: ann,
      outsiders: [bo, cy, anonymous()],
      () => with_key(ann).post("/verdicts", body),
    )

    // Bo sends Ann's very request, and Cy sends another under the same key.
    other = body.replace("A storm", "A calm")
    for (client, first, second) in [(bo, body, other), (cy, other, body)] {
      statuses =
        [first, first, second].map(sent => with_key(client).post("/verdicts", sent).status())
      expect statuses == [201, 201, 409]
    }

    expect with_key(anonymous()).post("/verdicts", body).status() == 401
  })
}
