// A slow model of the parts, from the words of the spec. It follows each piece by itself, and
// shares no code with the program.

pub type Slot = Int where 0 <= it < 5
pub type Few = Int where 1 <= it <= 3
pub type Place = fitted | bench | bin
pub type Deed = take_off | throw_away | put_back | put_new
pub data Design { quantity: Few, is_single_use: Bool, blocks: [Bool; 5] }
pub data Piece { part: Int, place: Place, is_new: Bool = false }

pub data Workshop {
  designs: [Design; 5],
  // These are in the order in which they last moved.
  pieces: List<Piece>,
  // Each is a part, and one that it's spoiled by.
  spoilings: List<(Slot, Slot)> = [],
  // What has been done to a piece of which part, from the start.
  history: List<(Deed, Int)> = [],
  // The places in the history where the words pointed to a new piece.
  pointed_at_new: List<Int> = [],
}

pub type Spoilings = List<(Slot, Slot)> where it.size <= 6

// The parts file lists them in this order, which isn't the order in which they cover each other.
pub const listing = [2, 0, 4, 1, 3]
pub const names: List<Text> = ["bolt", "lid", "ring", "gear", "pin"]

pub fn Workshop.new(designs: [Design; 5]) -> Workshop {
  var pieces = List<Piece>()
  for part, design in designs {
    pieces.grow_by(design.quantity, Piece { part, place: :fitted })
  }

  Workshop { designs, pieces }
}

// Gives the parts their `spoiled by` lines, with the `replace: yes` that those need.
pub fn Workshop.spoil(edit self, drawn: Spoilings) {
  @spoilings = drawn.filter(((part, other)) => part != other)
  for (part, _) in @spoilings { @designs[part].is_single_use = true }
}

pub fn Workshop.blocks(self, outer: Int, inner: Int) -> Bool {
  outer < inner and @designs[outer].blocks[inner]
}

fn Workshop.is_over(self, outer: Int, inner: Int) -> Bool {
  @blocks(outer, inner) or listing.any(middle => @blocks(outer, middle) and @is_over(middle, inner))
}

pub fn Workshop.parts_file(self) -> Text {
  var text = ""
  for part in listing {
    text.add("part: {names[part]}\nquantity: {@designs[part].quantity}\n")
    if @designs[part].is_single_use { text.add("replace: yes\n") }
    if part % 2 == 0 { text.add("number: N-{part}\n") }
    for inner in listing {
      if @blocks(part, inner) { text.add("blocks: {names[inner]}\n") }
    }

    for (spoiled, other) in @spoilings {
      if spoiled == part { text.add("spoiled by: {names[other]}\n") }
    }
  }

  text
}

pub fn Workshop.count(self, part: Int, place: Place) -> Int {
  @pieces.count(piece => piece.part == part and piece.place == place)
}

// How many pieces on the bench were fitted new.
pub fn Workshop.tried(self, part: Int) -> Int {
  @pieces.count(piece => piece == Piece { part, place: :bench, is_new: true })
}

// Goes through the history with a mark for each fitted piece, and counts those that end up spoiled.
// A spoiled one comes off first, unless the words point to a new one.
pub fn Workshop.spoiled(self, part: Int) -> Int {
  var marks = List.filled(@designs[part].quantity, false)
  for at, (deed, moved) in @history {
    if deed == :take_off and @spoilings.any(link => link.0 == part and link.1 == moved) {
      for edit mark in marks { mark = true }
    }

    if moved != part { continue }
    if deed == :take_off {
      _ = marks.remove(marks.find(not @pointed_at_new.has(at)) else 0)
    }

    if deed is :put_back | :put_new { marks.push(false) }
  }

  marks.count(mark => mark)
}

pub fn Workshop.is_whole(self, part: Int) -> Bool {
  @count(part, :fitted) == @designs[part].quantity
}

// How many pieces have been brought in since the start.
pub fn Workshop.new_pieces(self, part: Int) -> Int {
  @pieces.count(piece => piece.part == part) - @designs[part].quantity
}

// Moves a new piece or an old one if that's wanted and there is one, and otherwise the latest.
fn Workshop.shift(edit self, part: Int, from: Place, to: Place, wants_new: Bool? = none) -> Bool {
  latest =
    @pieces.find_last_where(piece => piece.part == part and piece.place == from) else return false
  wanted = Piece { part, place: from, is_new: wants_new else @pieces[latest].is_new }
  moved = @pieces.remove(@pieces.find_last_where(piece => piece == wanted) else latest)
  @pieces.push(Piece { ..moved, place: to })
  true
}

pub fn Workshop.is_finished(self) -> Bool {
  listing.all(part => @is_whole(part) and @count(part, :bench) == 0)
}

// Returns false if a mechanic couldn't do this to one piece, or shouldn't.
pub fn Workshop.perform(edit self, deed: Deed, part: Int) -> Bool {
  is_open = listing.all(outer => not @is_over(outer, part) or @count(outer, :fitted) == 0)
  is_ready = listing.all(inner => not @is_over(part, inner) or @is_whole(inner))
  can_fit = is_open and is_ready and not @is_whole(part)
  @history.push((deed, part))
  match deed {
    :take_off => is_open and @shift(part, :fitted, :bench)
    :throw_away => @shift(part, :bench, :bin)
    :put_back => can_fit and not @designs[part].is_single_use and @shift(part, :bench, :fitted)
    :put_new => {
      @pieces.push(Piece { part, place: :fitted, is_new: true })
      can_fit
    }
  }
}

// Does this to one piece even if a mechanic shouldn't. Returns false if there's no piece to do it
// to, or no room.
pub fn Workshop.force(edit self, deed: Deed, part: Int, wants_new: Bool?) -> Bool {
  if deed is :put_back | :put_new and @is_whole(part) { return false }
  @history.push((deed, part))
  match deed {
    :take_off => @shift(part, :fitted, :bench, wants_new)
    :throw_away => @shift(part, :bench, :bin, wants_new)
    :put_back => @shift(part, :bench, :fitted, wants_new)
    :put_new => {
      @pieces.push(Piece { part, place: :fitted, is_new: true })
      true
    }
  }
}

pub fn Workshop.follow_drafted(edit self, line: Str) {
  deed: Deed = if line.starts_with("Refit") {
    :put_back
  } else if line.starts_with("Fit") {
    :put_new
  } else if line.starts_with("Remove") {
    :take_off
  } else {
    :throw_away
  }

  part = part_in(line)
  numbers = "two three four five six seven eight nine ten eleven twelve".words().list()
  counts = line.words().filter_map(word => word.to_int() else (try numbers.find(word)) + 2)
  count = counts.first() else 1
  for _ in 0..count { expect @perform(deed, part) }
}

pub fn part_in(line: Str) -> Int {
  names.find_where(name => line.contains(name)) else panic("no part in {line}")
}
