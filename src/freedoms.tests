import ./phonology { Phonology }
import ./rules { Position, Range, Sounds }
import ./samples
import ./spelling { Line }

fn hear(text: Str) -> HeardLine {
  sounds = Sounds { ..samples.norse(), long_sounds: ["ý"], elidable_words: ["ok"] }
  HeardLine(Line { number: 1, text }, Phonology(sounds))
}

fn allowing(resolution: [Position], elision: Bool) -> LinePattern {
  LinePattern { syllables: Range { min: 1, max: 6 }, resolution, elision }
}

// Writes each scansion with r for a resolved syllable, c for a counted one and e for an elided one.
fn ways(text: Str, resolution: [Position] = [], elision: Bool = false) -> List<Text> {
  choices(hear(text), allowing(resolution, elision))
    .map(scansion => scansion.map(it => it.name.first_bytes(1)).join(""))
    .sorted()
}

test "a pattern allows nothing unless it says so" {
  expect ways("duga ok hjarar") == ["ccccc"]
  expect ways("", [1], true) == [""]
}

test "only a word's short first syllable absorbs its second" {
  expect ways("hjarar", [1]) == ["cc", "cr"]
  expect ways(each("týni", "halli", "hjar ar", "hjar-ar"), [1]) == ["cc"]
  expect ways("stalaði", [1, 2]) == ["ccc", "crc"]
}

test "a position of resolution is among the counted syllables, from either end" {
  expect ways("duga duga", [1, 2]) == ["cccc", "crcc", "crcr"]
  expect ways("duga duga", [1, 3]) == ["cccc", "cccr", "crcc"]
  expect ways("duga duga", [-1, -2]) == ["cccc", "cccr", "crcr"]
}

test "an elidable word is elided in any spelling, unless it's the line's first syllable" {
  expect ways(each("ok bú Oc", "'s ok bú ok"), elision: true) == ["ccc", "cce"]
}

test "a last vowel is elided only if the very next word begins with one" {
  expect ways(each("týni ǫld", "týni-ǫld", "týni, [ǫ]ld"), elision: true) == ["ccc", "cec"]
  kept = each("týni bú", "týnir ǫld", "týni 's ǫld", "bú bú ǫld", "ǫld týni", "týnia")
  expect ways(kept, elision: true) == ["ccc"]
}

test "no two adjacent syllables go uncounted" {
  expect ways("týni ok", elision: true) == ["ccc", "cce", "cec"]
  expect ways("hjarar ok", [1], true) == ["ccc", "cce", "crc"]
}

test "a syllable that could go either way is resolved where it may be" {
  expect ways("duga ǫld", [1], true) == ["ccc", "crc"]
  expect ways("duga ǫld", [2], true) == ["ccc", "cec"]
}

test "a syllable is free whatever its position and its neighbours" {
  line = hear("ok duga ok hjarar")
  expect free(line, allowing([6], true)) == [false, false, true, true, false, true]
  expect free(line, allowing([], true)) == [false, false, true, true, false, false]
  expect free(line, allowing([6], false)) == [false, false, true, false, false, true]
}
