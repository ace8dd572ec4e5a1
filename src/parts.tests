import ./samples { oiled_file }

fn mistake_in(text: Str) -> Text {
  _ = parse(text) catch e { return "{e.line_number}: {e.message}" }
  "no mistake"
}

test "every field is read, and a part can block one that comes later" {
  catalog = parse("""
    # A comment
    machine: Winch

    part: cover screw
      quantity: 4
      blocks: Cover, seals
      number: S-8
      note: 25 Nm
    part: cover
      replace: no
    part: seal
      replace: yes
    """)

  expect catalog.title == "Winch"
  expect catalog.parts == [
    Part {
      name: "cover screw",
      plural: "cover screws",
      quantity: 4,
      order_number: "S-8",
      beneath: [1, 2],
      fitting_note: "25 Nm",
    },
    Part { name: "cover", plural: "covers", depth: 1 },
    Part { name: "seal", plural: "seals", is_single_use: true, depth: 1 },
  ]
}

test "the longest name wins" {
  catalog = parse("untracked: oil\npart: cover\npart: cover screw\npart: oil seal")
  expect catalog.name_at(words.tokens("Cover screws first")) == (:plural(1), 2)
  expect catalog.name_at(words.tokens("cover, screws")) == (:singular(0), 1)
  expect catalog.name_at(words.tokens("oil seal")) == (:singular(2), 2)
  expect catalog.name_at(words.tokens("oil")) == (:untracked, 1)
  expect catalog.name_at(words.tokens("screw")) is none
}

test "plurals" {
  catalog = parse("part: bush\npart: key\npart: assembly\npart: case half\nplural: case halves")
  expect catalog.parts.map(part => part.plural) == ["bushes", "keys", "assemblies", "case halves"]
}

test "a mistake is reported with its line" {
  expect mistake_in("") == "1: there's no line such as `part: seal`"
  expect mistake_in("part: a\nseal") == "2: expected a line such as `quantity: 4`"
  expect mistake_in("quantity: 2\npart: a") == "1: expected `machine`, `untracked` or `part`"
  expect mistake_in("part: a\nquantity: 0") == "2: the quantity has to be at least 1"
  expect mistake_in("part: a\nquantity: few") == "2: the quantity has to be a whole number"
  expect mistake_in("part: a\nreplace: maybe") == "2: `replace` has to be yes or no"
  expect mistake_in("part: a\nreplace: yes\nreplace: no") == "3: `replace` is given twice for the a"
  expect mistake_in("part: a\nblock: b").starts_with("2: a part has `quantity`")
  expect mistake_in("part: a\nblocks: b") == "2: no part is called `b`"
  expect mistake_in("part: nut\npart: Nut") == "2: the name `Nuts` is used twice"
  expect mistake_in("part: screws") == "1: name the part in the singular, or give its `plural`"
  expect mistake_in("part: nut (left)").starts_with("1: a name has to be words")
}

test "parts can't block each other in a circle" {
  expect mistake_in("part: nut\nblocks: nut") == "1: the nut ends up blocking itself"

  // The pin is stuck too, but it isn't in the circle.
  expect mistake_in("part: pin\npart: nut\nblocks: cap, pin\npart: cap\nblocks: nut")
    == "2: the nut ends up blocking itself"
}

test "no text makes the reader panic" (name: Text, key: Text, value: Text) {
  _ = mistake_in("part: {name}\n{key}: {value}\nblocks: {value}")
}

const names: List<Text> = ["bolt", "lid", "ring", "gear", "pin"]

type Slot = Int where 0 <= it < 5
type Links = List<(Slot, Slot)> where it.size <= 12

// Whether `outer` blocks `inner`, directly or through others, by at most `steps` links.
fn is_over(links: [(Slot, Slot)], outer: Int, inner: Int, steps: Int = 5) -> Bool {
  steps > 0 and links.any(((from, to)) => {
    from == outer and (to == inner or is_over(links, to, inner, steps - 1))
  })
}

// The claim on Catalog would hold if every file were refused, or if `blocks` were dropped.
test "what blocks what is read as it's written, and only a circle is refused" (
  drawn: Links,
  is_one_way: Bool,
) {
  // Many random links nearly always make a circle, unless they all point the same way.
  links = drawn.filter(((outer, inner)) => outer > inner or not is_one_way)
  var text = "", heading_lines = List<Int>()
  for id, name in names {
    heading_lines.push(text.count("\n") + 1)
    text.add("part: {name}\n")
    for (outer, inner) in links {
      if outer == id { text.add("blocks: {names[inner]}\n") }
    }
  }

  in_circle = List.filled_by(5, id => id).filter(id => is_over(links, id, id))
  if not in_circle.is_empty() {
    expect in_circle.any(id => {
      mistake_in(text) == "{heading_lines[id]}: the {names[id]} ends up blocking itself"
    })

    return
  }

  for outer, part in parse(text).parts {
    for inner in 0..5 {
      expect part.beneath.has(inner) == links.has((Slot(outer), Slot(inner)))
    }
  }
}

test "a fluid may be listed anywhere among the parts, and needs only an amount and a drain" {
  catalog = parse("""
    fluid: gear oil
      held by: Lids, tap
      amount: 1.250 L
      drain: tap
      held by: pan, lid
      filler: cap
      number: G-1
      note: SAE 90
    part: tap
    part: lid
    fluid: water
      drain: tap
      amount: 300 ml
    part: cap
      blocks: pan
    part: pan
    """)

  expect catalog.parts.map(part => part.beneath.size) == [0, 0, 1, 0]
  expect catalog.name_at(words.tokens("water")) == (:fluid(1), 1)
  expect catalog.fluids == [
    Fluid {
      name: "gear oil",
      amount: Amount { number: 1.25, unit: "L" },
      drain: 0,
      holders: [1, 3],
      filler: 2,
      order_number: "G-1",
      filling_note: "SAE 90",
    },
    Fluid { name: "water", amount: Amount { number: 300, unit: "ml" }, drain: 0 },
  ]
}

// Returns the line that's blamed, and why, once a piece of the gearbox with oil is rewritten.
fn blamed(written: Str, instead: Str) -> Text {
  text = oiled_file.replace(written, instead)
  _ = parse(text) catch e {
    return "{text.lines()[e.line_number - 1].trim()} | {e.message}"
  }

  "no mistake"
}

test "an amount is a number above zero, with up to three decimals, and one word" {
  wrong = each(
    "0 L",
    "1.8",
    "1.8125 L",
    "1.8000 L",
    "0.000 L",
    "-1 L",
    "+1 L",
    "1e3 L",
    "1,8 L",
    "1.2.3 L",
    ". L",
    "L",
    "1.8L",
    "2 fl oz",
    "2 3",
    "2 %",
    "2 L.",
    "2 (L)",
    "2 L(x)",
    "99999999999999999999 L",
  )

  expect blamed("1.8 L", wrong).starts_with("amount: {wrong} | an amount is a number above zero")
  expect blamed("1.8 L", each("0.001 L", "12 quarts", "5  cm³", "2\tfl.oz")) == "no mistake"
}

test "a mistake in a fluid is reported with its line" {
  expect blamed("drain: drain plug", "") == "fluid: oil | the oil has no `drain` line"
  expect blamed("amount: 1.8 L", "") == "fluid: oil | the oil has no `amount` line"
  expect blamed("drain: drain plug", "drain: tap") == "drain: tap | no part is called `tap`"
  expect blamed("by: cover,", "by: oil,") == "held by: oil, cover screw | no part is called `oil`"
  expect blamed("filler: filler plug", "filler: cap") == "filler: cap | no part is called `cap`"
  expect blamed("untracked: ", "untracked: oil, ") == "fluid: oil | the name `oil` is used twice"
  expect blamed("fluid: oil", "fluid: keys") == "fluid: keys | the name `keys` is used twice"
  expect blamed("note: ISO VG 220", "amount: 2 L")
    == "amount: 2 L | `amount` is given twice for the oil"
  expect blamed("note: ISO VG 220", "blocks: key").starts_with("blocks: key | a fluid has `amount`")
  expect mistake_in("fluid: oil\namount: 1 L\ndrain: nut\npart: nut\nblocks: nut")
    == "4: the nut ends up blocking itself"
}

test "a filler is a single piece that nothing blocks, with no other role for any fluid" {
  expect blamed("filler: filler plug", "filler: key")
    == "filler: key | the key can't be a filler, since the output gear blocks it"
  expect blamed("note: 15 Nm", "quantity: 2")
    == "filler: filler plug | a filler has to be a single piece"
  expect blamed("filler: filler plug", "filler: drain plug")
    == "filler: drain plug | the drain plug can't be a filler, since it has another role for the oil"

  role = each(
    "drain: filler plug",
    "drain: key\nheld by: filler plug",
    "drain: key\nfiller: filler plug",
  )
  water = "fluid: water\namount: 1 L\n{role}\n"
  for (written, instead) in [("fluid: oil", "{water}fluid: oil"), ("VG 220", "VG 220\n{water}")] {
    expect blamed(written, instead).starts_with("filler: filler plug | the filler plug can't be")
  }
}

test "no fluid makes the reader panic" (name: Text, amount: Text, part: Text) {
  _ = mistake_in("part: tap\nfluid: {name}\namount: {amount}\ndrain: tap\nfiller: {part}")
  _ = mistake_in("part: tap\nfluid: oil\namount: 1 {amount}\ndrain: {part}")
}

test "`spoiled by` lists parts as `blocks` does, before or after `replace: yes`" {
  catalog = parse("""
    part: lid
    part: ring
      spoiled by: Lid, pins
      spoiled by: lid
      replace: yes
    part: pin
      replace: yes
      spoiled by: ring, lid
    """)

  expect catalog.parts.map(part => part.spoils) == [[1, 2], [2], [1]]
}

test "a mistake in `spoiled by` is reported with its line" {
  for (name, line, message) in [
    ("gasket", "spoiled by: lid", "no part is called `lid`"),
    ("gasket", "spoiled by: oil", "no part is called `oil`"),
    ("gasket", "spoiled by: sealant", "no part is called `sealant`"),
    ("gasket", "spoiled by: gasket", "the gasket can't be spoiled by itself"),
    ("gasket", "spoiled by: cover, Gaskets", "the gasket can't be spoiled by itself"),
    ("key", "spoiled by: cover", "the key needs `replace: yes` to have `spoiled by`"),
  ] {
    expect blamed("part: {name}\n", "part: {name}\n{line}\n") == "{line} | {message}"
  }

  expect mistake_in("part: a\npart: b\nspoiled by: a\nreplace: no").starts_with("3: the b needs")
}
