fn mistake_in(text: Str) -> Text {
  _ = parse(text) catch e { return "{e.line_number}: {e.message}" }
  "no mistake"
}

test "every field is read, and a part can block one that comes later" {
  catalog = parse("""
    # A comment
    machine: Winch

    part: cover screw
      quantity: 4
      blocks: Cover, seals
      number: S-8
      note: 25 Nm
    part: cover
      replace: no
    part: seal
      replace: yes
    """)

  expect catalog.title == "Winch"
  expect catalog.parts == [
    Part {
      name: "cover screw",
      plural: "cover screws",
      quantity: 4,
      order_number: "S-8",
      beneath: [1, 2],
      fitting_note: "25 Nm",
    },
    Part { name: "cover", plural: "covers", depth: 1 },
    Part { name: "seal", plural: "seals", is_single_use: true, depth: 1 },
  ]
}

test "the longest name wins" {
  catalog = parse("untracked: oil\npart: cover\npart: cover screw\npart: oil seal")
  expect catalog.name_at(words.tokens("Cover screws first")) == (:plural(1), 2)
  expect catalog.name_at(words.tokens("cover, screws")) == (:singular(0), 1)
  expect catalog.name_at(words.tokens("oil seal")) == (:singular(2), 2)
  expect catalog.name_at(words.tokens("oil")) == (:untracked, 1)
  expect catalog.name_at(words.tokens("screw")) is none
}

test "plurals" {
  catalog = parse("part: bush\npart: key\npart: assembly\npart: case half\nplural: case halves")
  expect catalog.parts.map(part => part.plural) == ["bushes", "keys", "assemblies", "case halves"]
}

test "a mistake is reported with its line" {
  expect mistake_in("") == "1: there's no line such as `part: seal`"
  expect mistake_in("part: a\nseal") == "2: expected a line such as `quantity: 4`"
  expect mistake_in("quantity: 2\npart: a") == "1: expected `machine`, `untracked` or `part`"
  expect mistake_in("part: a\nquantity: 0") == "2: the quantity has to be at least 1"
  expect mistake_in("part: a\nquantity: few") == "2: the quantity has to be a whole number"
  expect mistake_in("part: a\nreplace: maybe") == "2: `replace` has to be yes or no"
  expect mistake_in("part: a\nreplace: yes\nreplace: no") == "3: `replace` is given twice for the a"
  expect mistake_in("part: a\nblock: b").starts_with("2: a part has `quantity`")
  expect mistake_in("part: a\nblocks: b") == "2: no part is called `b`"
  expect mistake_in("part: nut\npart: Nut") == "2: the name `Nuts` is used twice"
  expect mistake_in("part: screws") == "1: name the part in the singular, or give its `plural`"
  expect mistake_in("part: nut (left)").starts_with("1: a name has to be words")
}

test "parts can't block each other in a circle" {
  expect mistake_in("part: nut\nblocks: nut") == "1: the nut ends up blocking itself"

  // The pin is stuck too, but it isn't in the circle.
  expect mistake_in("part: pin\npart: nut\nblocks: cap, pin\npart: cap\nblocks: nut")
    == "2: the nut ends up blocking itself"
}

test "no text makes the reader panic" (name: Text, key: Text, value: Text) {
  _ = mistake_in("part: {name}\n{key}: {value}\nblocks: {value}")
}

const names: List<Text> = ["bolt", "lid", "ring", "gear", "pin"]

type Slot = Int where 0 <= it < 5
type Links = List<(Slot, Slot)> where it.size <= 12

// Whether `outer` blocks `inner`, directly or through others, by at most `steps` links.
fn is_over(links: [(Slot, Slot)], outer: Int, inner: Int, steps: Int = 5) -> Bool {
  steps > 0 and links.any(((from, to)) => {
    from == outer and (to == inner or is_over(links, to, inner, steps - 1))
  })
}

// The claim on Catalog would hold if every file were refused, or if `blocks` were dropped.
test "what blocks what is read as it's written, and only a circle is refused" (
  drawn: Links,
  is_one_way: Bool,
) {
  // Many random links nearly always make a circle, unless they all point the same way.
  links = drawn.filter(((outer, inner)) => outer > inner or not is_one_way)
  var text = "", heading_lines = List<Int>()
  for id, name in names {
    heading_lines.push(text.count("\n") + 1)
    text.add("part: {name}\n")
    for (outer, inner) in links {
      if outer == id { text.add("blocks: {names[inner]}\n") }
    }
  }

  in_circle = List.filled_by(5, id => id).filter(id => is_over(links, id, id))
  if not in_circle.is_empty() {
    expect in_circle.any(id => {
      mistake_in(text) == "{heading_lines[id]}: the {names[id]} ends up blocking itself"
    })

    return
  }

  for outer, part in parse(text).parts {
    for inner in 0..5 {
      expect part.beneath.has(inner) == links.has((Slot(outer), Slot(inner)))
    }
  }
}
