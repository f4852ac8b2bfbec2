import error
import ./samples

fn refused_field(change: fn(edit Stanza)) -> Text {
  var changed = samples.couplet()
  change(edit changed)
  changed.validate() catch e { return error.field_of(e) }
  "none"
}

fn refused_place(manuscripts: [List<Name>]) -> Text {
  variants = manuscripts.map(names => Variant { text: "stórt", manuscripts: names })
  refused_field(it => it.lines[0][2] = :variants(variants))
}

test "a stanza is written back as it was sent" {
  expect json.encode(samples.couplet()) == samples.couplet_json
}

test "each place gives every manuscript exactly one text" {
  place = "stanza.lines[0][2]"
  expect refused_place([["A", "B"], ["C", "D"]]) == "none"
  expect refused_place([]) == place and refused_place([["A", "B"], ["C"]]) == place
  expect refused_place([["A", "B"], ["B", "C", "D"]]) == "{place}[1].manuscripts"
  expect refused_place([["A", "B"], ["C", "E"]]) == "{place}[1].manuscripts"
}

test "a variant that no manuscript attests is refused" {
  expect refused_place([["A", "B", "C", "D"], []]) == "stanza.lines[0][2][1].manuscripts"
}

test "a stanza has 1 to 100 different manuscripts" {
  expect refused_field(it => it.manuscripts.clear()) == "stanza.manuscripts"
  expect refused_field(it => it.manuscripts.push("A")) == "stanza.manuscripts"
  expect refused_field(it => it.manuscripts = List.filled_by(101, i => Name("{i}")))
    == "stanza.manuscripts"
}

test "lines come in pairs, and are of a bounded size" {
  line: List<Piece> = [:shared("á".repeat(399)), :shared("")]
  expect refused_field(it => it.lines = List.filled(32, line)) == "none"
  expect refused_field(it => it.lines = List.filled(each(0, 1, 3, 34), line)) == "stanza.lines"
  expect refused_field(it => it.lines[1] = line + [:shared("")]) == "stanza.lines[1]"
  expect refused_field(it => it.lines[1].clear()) == "stanza.lines[1]"
}
