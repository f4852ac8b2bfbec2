import ./phonology { Phonology }
import ./rules { Range, Sounds }
import ./samples { norse, pointed, hear }
import ./spelling { Line }

fn matches(odd: Str, even: Str, sounds: Sounds = norse()) -> List<Text> {
  phonology = Phonology(sounds)
  find(
    HeardLine(Line { number: 1, text: odd }, phonology),
    HeardLine(Line { number: 2, text: even }, phonology),
  ).map(it => pointed(it.spans))
}

test "stressed syllables alliterate across a pair of lines" {
  expect matches("Gestils ǫlpt með gustum", "gandr of stál fyr brandi") == ["1:0 G, 1:17 g, 2:0 g"]
  expect matches("hafs brim hér", "borð hátt") == ["1:0 h, 1:10 h, 2:5 h", "1:5 b, 2:0 b"]
  expect matches("fyr fold", "með fyr mar").is_empty()
}

test "a cluster alliterates only with itself" {
  expect matches("stórt sverð skip", "strǫnd sól") == ["1:0 st, 2:0 st", "1:6 s, 2:7 s"]
  expect matches("skip", "Scald") == ["1:0 sk, 2:0 Sc"]
  expect matches("stórt", "sól", Sounds { ..norse(), clusters: [] }) == ["1:0 s, 2:0 s"]
  expect matches("stórt", "strǫnd", Sounds { ..norse(), clusters: ["st", "str"] }).is_empty()
}

test "all vowels alliterate, unless the scholar says otherwise" {
  expect matches("út éla", "eirar út") == ["1:0 ú, 1:3 é, 2:0 ei, 2:6 ú"]
  expect matches("út éla", "eirar út", Sounds { ..norse(), all_vowels_alliterate: false })
    == ["1:0 ú, 2:6 ú"]
}

fn two_props() -> AlliterationRule {
  AlliterationRule { head_positions: [1], props: Range { min: 2, max: 2 } }
}

fn fault(odd: Str, even: Str, rule: AlliterationRule = two_props()) -> Text {
  broken = breach(hear(odd, 1), hear(even, 2), rule) else return "none"
  pointed(broken.spans)
}

test "the head stave needs neither too few props nor too many" {
  expect fault("hafs brim hér", "hátt borð") == "none"
  expect fault("hafs brim hér", "borð hátt") == "1:5 b, 2:0 b"
  expect fault("hafs hús hér", "hátt borð") == "1:0 h, 1:5 h, 1:9 h, 2:0 h"
  expect fault("hafs brim", "gull") == "1:0 h, 1:5 b, 2:0 g"
}

test "staves count only in the positions that the meter allows" {
  expect fault("hafs brim hér", "ok hátt") == "2:0 ok"
  expect fault("hafs brim hér", "borð hátt", AlliterationRule {
    ..two_props(),
    head_positions: [1, 2],
  }) == "none"

  expect fault("hafs brim hér", "hátt", AlliterationRule { ..two_props(), prop_positions: [2, -1] })
    == "1:10 h, 2:0 h"
}

test "a line with no words can't alliterate" {
  expect fault("…", "hátt") == "1:0 …, 2:0 h"
  expect fault("hafs hér", "…") == "2:0 …"
}
