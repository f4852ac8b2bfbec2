// A researcher may ask for only the best mixtures.
import server/scenarios { Reply, kill, start }
import ./samples { either, example, in_a_and_b }
import ./scenes { best, expect_refusal, mixed, ranking_in, with_editor }
import ./stanza { Stanza }

with scenarios

// Its eight readings have 0 to 7 breaches. A's is at rank 2, and B's is at rank 7.
fn storm() -> Stanza {
  in_a_and_b([
    [:shared("Þél høggr stórt fyr"), either("stáli", "stalaði")],
    [:shared("stafnkvígs á veg"), either("breiðan", "jafnan")],
    [:shared("út með éla meitli")],
    [:shared("andærr jǫtunn"), either("vandar", "viðar")],
  ])
}

fn rank_numbers(reply: Reply) -> List<Int> { ranking_in(reply).map(it => it.rank) }

fn left_out(reply: Reply) -> Int { reply.int_at("verdict.mixtures_left_out") }

test "without best_mixtures, nothing is left out" {
  with_editor(example(), ann => {
    full = ann.submit(storm(), [mixed])
    expect rank_numbers(full) == [1, 2, 3, 4, 5, 6, 7, 8] and left_out(full) == 0
    for i, names in ["[]", `["A"]`, "[]", "[]", "[]", "[]", `["B"]`, "[]"] {
      expect full.json_at("verdict.ranking.{i}.reading.manuscripts") == names
      expect full.int_at("verdict.ranking.{i}.reading.breaches.size") == i
    }

    unmixed = ann.submit(storm(), [])
    expect rank_numbers(unmixed) == [1, 2] and left_out(unmixed) == 0
    expect unmixed.json_at("verdict.ranking.0.reading.manuscripts") == `["A"]`
  })
}

test "the manuscripts and the best mixtures are listed exactly as in the full ranking" {
  with_editor(example(), ann => {
    full = ann.submit(storm(), [mixed])
    cases: List<(Int, List<Int>, Int)> = [
      (1, [1, 2, 7], 5),
      (2, [1, 2, 3, 7], 4),
      (5, [1, 2, 3, 4, 5, 6, 7], 1),
      (6, rank_numbers(full), 0),
      (5000, rank_numbers(full), 0),
      (Int.max_value(), rank_numbers(full), 0),
    ]

    for (count, listed, unlisted) in cases {
      reply = ann.submit(storm(), [mixed, best("{count}")])
      expect rank_numbers(reply) == listed and left_out(reply) == unlisted
      for i, rank in listed {
        expect reply.json_at("verdict.ranking.{i}") == full.json_at("verdict.ranking.{rank - 1}")
      }
    }
  })
}

test "mixtures that fit equally well are listed or left out together" {
  with_editor(example(), ann => {
    // A second spelling gives every reading a twin.
    var stanza = storm()
    stanza.lines[2] = [either("út", "Út"), :shared("með éla meitli")]
    cases: List<(Int, List<Int>)> = [
      (1, [1, 1, 3, 13]),
      (2, [1, 1, 3, 13]),
      (3, [1, 1, 3, 3, 13]),
      (4, [1, 1, 3, 3, 5, 5, 13]),
    ]

    for (count, listed) in cases {
      reply = ann.submit(stanza, [mixed, best("{count}")])
      expect rank_numbers(reply) == listed and left_out(reply) == 16 - listed.size
    }
  })
}

test "a stanza with no mixture lists its manuscripts" {
  with_editor(example(), ann => {
    stanza = in_a_and_b([storm().lines[0], [:shared("stafnkvígs á veg jafnan")]])
    reply = ann.submit(stanza, [mixed, best("1")])
    expect rank_numbers(reply) == [1, 2] and left_out(reply) == 0
    expect reply.json_at("verdict.ranking.0.reading.manuscripts") == `["A"]`
  })
}

test "a shortened verdict is saved as it was returned" {
  with_editor(example(), ann => {
    reply = ann.submit(storm(), [mixed, best("1")])
    path = "/verdicts/{reply.text_at("id")}"
    expect ann.client.get(path).body == reply.body

    kill()
    start([])
    expect ann.client.get(path).body == reply.body
  })
}

test "best_mixtures has to be a whole number from 1 up, and needs mix_manuscripts" {
  with_editor(example(), ann => {
    wrong: List<List<Text>> = [
      [mixed, best("0")],
      [mixed, best("-1")],
      [`"mix_manuscripts":false`, best("1")],
      [best("1")],
    ]

    for options in wrong {
      refused = ann.submit(storm(), options)
      expect_refusal(refused, 400, "invalid", "best_mixtures")
    }

    // A value of the wrong type is refused as it is in any other field.
    for value in ["1.5", "true"] {
      refused = ann.submit(storm(), [mixed, best(value)])
      expect_refusal(refused, 400, "bad_request", "best_mixtures")
    }

    expect ann.verdict_count() == 0
  })
}

test "mixtures that wouldn't be listed still count toward their limit" {
  with_editor(example(), ann => {
    stanza = in_a_and_b([5, 6].map(places => List.filled(places, either("á", "í"))))
    refused = ann.submit(stanza, [mixed, best("1")])
    expect refused.status() == 422 and refused.body == ann.submit(stanza, [mixed]).body
  })
}
