fn shop() -> Catalog {
  parts.parse("untracked: oil\npart: cover\npart: cover screw\npart: seal\npart: 2 mm shim")
}

// Returns each object as "count age name", and then the words that weren't read.
fn reading(phrase: Str, earlier: Str = "") -> Text {
  catalog = shop()
  tokens = words.tokens(phrase)
  (recent, _) = read_objects(catalog, words.tokens(earlier), 0, [])
  (objects, end) = read_objects(catalog, tokens, 0, recent)
  described = objects.map(object => match object {
    :part(target) => {
      count = if target.count is some(number) { "{number}" } else { "all" }
      age = if target.age == :unstated { "" } else { "{target.age} " }
      "{count} {age}{catalog.parts[target.part].name}"
    }
    :fluid(_, _) | :untracked(_) => "untracked"
    :longer_name(_, name) | :unknown(name) => "{name}?"
    :skipped(_) => panic("no pronoun has skipped a part")
  })

  "{described.join(", ")} | {words.phrase_key(tokens[end..])}".trim_end()
}

test "counts" {
  expect reading("the four cover screws") == "4 cover screw |"
  expect reading("the cover screws") == "all cover screw |"
  expect reading("all of the remaining cover screws") == "all cover screw |"
  expect reading("each cover screw") == "all cover screw |"
  expect reading("the cover screw") == "1 cover screw |"
  expect reading("two of the four cover screws") == "2 cover screw |"
  expect reading("one of the cover screws") == "1 cover screw |"
  expect reading("both old seals") == "2 used seal |"
  expect reading("twenty-four new seals") == "24 new seal |"
  expect reading("120 seals") == "120 seal |"
  expect reading("the 2 mm shim") == "1 2 mm shim |"
  expect reading("3 2 mm shims") == "3 2 mm shim |"
}

test "a count that's written out reads back" (count: Count) {
  expect count_of(spell(count)) == count
}

test "words that aren't quite a part or a count are never guessed at" {
  expect reading("the cover plate") == "cover plate? |"
  expect reading("the cover assembly") == "cover assembly? |"
  expect reading("the cover scerws from it") == "cover scerws? | from it"
  expect reading("twenty four seals") == "four seals? |"
  expect reading("0 seals") == "0 seals? |"
  expect reading("99999999999999999999 seals") == "99999999999999999999 seals? |"
}

test "a list goes on only while it names things" {
  expect reading("the cover, seal, and the oil carefully")
    == "1 cover, 1 seal, untracked | carefully"
  expect reading("the cover and the widget") == "1 cover, widget? |"
  expect reading("the cover and seel.") == "1 cover, seel? | ."
  expect reading("the cover and drain the oil") == "1 cover | and drain the oil"
  expect reading("the seals, one at a time") == "all seal | , one at a time"
}

test "a pronoun stands for what was named before" {
  expect reading("them", earlier: "two seals and the cover") == "2 seal, 1 cover |"
  expect reading("a new one", earlier: "the old seal") == "1 new seal |"
  expect reading("it", earlier: "the new seal") == "1 new seal |"
  expect reading("it") == " |"
}
