// A slow model of fluids, from the words of their rules. It shares no code with the program.
import ./draft
import ./instructions
import ./parts
import ./parts_model { Deed, Design, Slot, Spoilings, Workshop, listing, names }
import ./review { Review }
import ./sentence_model { Drawn, Manual }

type Thousandths = Int where 1 <= it <= 5000
type Which = Int where 0 <= it < 2

data Circuit { drain: Slot, is_held_by: [Bool; 5], filler: Slot?, amount: Thousandths }

const fluid_names: List<Text> = ["water", "oil"]
const units: List<Text> = ["ml", "L"]

data Plant {
  manual: Manual,
  circuits: [Circuit; 2],
  is_full: [Bool; 2] = [true, true],
  poured: [Int; 2] = [0, 0],
}

fn Circuit.is_closed_by(self, part: Int) -> Bool { part == @drain or @is_held_by[part] }

fn Plant.shop(self) -> read Workshop { @manual.workshop }

fn Plant.can_be_filler(self, part: Slot, fluid: Int) -> Bool {
  @shop().designs[part].quantity == 1
    and not listing.any(outer => @shop().blocks(outer, part))
    and not @circuits.any(circuit => circuit.is_closed_by(part))
    and @circuits[1 - fluid].filler != part
}

// Few parts could be fillers by chance, so this makes room for each one that it can.
fn Plant.with_fillers(drawn_designs: [Design; 5], drawn_circuits: [Circuit; 2]) -> Plant {
  var designs = drawn_designs, circuits = drawn_circuits
  for fluid in 0..2 {
    filler = circuits[fluid].filler else continue
    if circuits.any(circuit => circuit.drain == filler) or circuits[1 - fluid].filler == filler {
      circuits[fluid].filler = none
      continue
    }

    designs[filler].quantity = 1
    for edit design in designs { design.blocks[filler] = false }
    for edit circuit in circuits { circuit.is_held_by[filler] = false }
  }

  Plant { manual: Manual { workshop: Workshop.new(designs) }, circuits }
}

fn written(thousandths: Int, fluid: Int) -> Text {
  var digits = "{thousandths / 1000}.{(thousandths % 1000).zero_pad(3)}"
  while digits.ends_with("0") { _ = digits.pop() }
  "{digits.trim_suffix(".")} {units[fluid]}"
}

fn Plant.parts_file(self) -> Text {
  blocks = List.filled_by(2, fluid => {
    circuit = @circuits[fluid]
    var text = "fluid: {fluid_names[fluid]}\namount: {written(circuit.amount, fluid)}\n"
    text.add("drain: {names[circuit.drain]}\n")
    for part in listing {
      if circuit.is_held_by[part] { text.add("held by: {names[part]}\n") }
    }

    if circuit.filler is some(filler) { text.add("filler: {names[filler]}\n") }
    text
  })

  blocks[0] + @shop().parts_file() + blocks[1]
}

test "a filler is refused just when the model's rule says so" (
  designs: [Design; 5],
  circuits: [Circuit; 2],
  changed: Which,
  filler: Slot,
) {
  var plant = Plant.with_fillers(designs, circuits)
  expect parts.parse(plant.parts_file()) succeeds
  plant.circuits[changed].filler = filler
  if plant.can_be_filler(filler, changed) {
    expect parts.parse(plant.parts_file()) succeeds
  } else {
    expect parts.parse(plant.parts_file()) fails _
  }
}

// Lets out each fluid that a piece of this part kept in. Returns false if any is spilled.
fn Plant.open(edit self, part: Int) -> Bool {
  var is_sound = true
  for fluid in 0..2 {
    if not @circuits[fluid].is_closed_by(part) { continue }
    if @is_full[fluid] and part != @circuits[fluid].drain { is_sound = false }
    @is_full[fluid] = false
  }

  is_sound
}

// Returns false if a mechanic shouldn't.
fn Plant.pour(edit self, fluid: Int, amount: Int) -> Bool {
  if @is_full[fluid] { return false }
  @is_full[fluid] = true
  @poured[fluid] += amount
  circuit = @circuits[fluid]
  amount == circuit.amount
    and listing.all(part => not circuit.is_closed_by(part) or @shop().is_whole(part))
    and not (circuit.filler is some(filler) and @shop().is_whole(filler))
}

// `service` stands for the several steps that get a fluid ready to be filled.
type Job =
  | work(Drawn)
  | drain(Which)
  | fill(Which)
  | overfill(Which)
  | change(Which)
  | service(Which)

fn Plant.expand(self, jobs: [Job]) -> List<Job> {
  jobs.flat_map(job => {
    :service(fluid) = job else return List.filled(1, job)
    circuit = @circuits[fluid]
    var steps: List<Job> = [:work(Drawn { job: :replace, part: circuit.drain, amount: :singular })]
    if circuit.filler is some(filler) {
      steps.push(:work(Drawn { job: :remove, part: filler, amount: :singular }))
    }

    steps + [Job.fill(fluid)]
  })
}

fn pieces_off(shop: Workshop, part: Int) -> Int {
  shop.count(part, :bench) + shop.count(part, :bin)
}

// Adds a sentence, and returns false if it should be flagged.
fn Plant.add(edit self, job: Job) -> Bool {
  match job {
    :work(step) => {
      before = copy @manual.workshop
      var is_sound = @manual.add(step)
      for part in listing {
        if pieces_off(@shop(), part) > pieces_off(before, part) and not @open(part) {
          is_sound = false
        }
      }

      is_sound
    }
    :drain(fluid) => {
      @write("Drain the {fluid_names[fluid]}.")
      not replace(edit @is_full[fluid], false)
    }
    :fill(fluid) => {
      @write("Refill the {fluid_names[fluid]}.")
      @pour(fluid, Int(@circuits[fluid].amount))
    }
    :overfill(fluid) => {
      amount = @circuits[fluid].amount + 1
      @write("Fill the case with {written(amount, fluid)} of fresh {fluid_names[fluid]}.")
      @pour(fluid, amount)
    }
    :change(fluid) => {
      @write("Renew the {fluid_names[fluid]}.")
      false
    }
    :service(_) => panic("that's several sentences")
  }
}

fn Plant.write(edit self, sentence: Str) {
  @manual.lines.push(sentence)
  @manual.previous = none
}

test "flags and fluids agree with the model at every sentence, even after a flag" (
  designs: [Design; 5],
  circuits: [Circuit; 2],
  jobs: List<Job>,
) {
  var plant = Plant.with_fillers(designs, circuits), expected = List<(Bool, [Bool; 2])>()
  for job in plant.expand(jobs) {
    is_sound = plant.add(job)
    expected.push((is_sound, plant.is_full))
  }

  review = Review.new(parts.parse(plant.parts_file()), plant.manual.text())
  expect review.steps.size == expected.size
  for at, (is_sound, is_full) in expected {
    expect review.steps[at].flags.is_empty() == is_sound
    expect review.machine_after(at + 1).levels.map(level => level.is_full) == is_full[..]
  }
}

fn Plant.follow_drafted(edit self, line: Str) {
  if line.strip_prefix("Fill with ") is some(rest) {
    fluid = fluid_names.find_where(name => rest.ends_with(" of {name}.")) else panic("{line}")
    amount = Int(@circuits[fluid].amount)
    expect rest.starts_with("{written(amount, fluid)} of ")
    expect @pour(fluid, amount)
  } else {
    @manual.workshop.follow_drafted(line)
    if line.starts_with("Remove") { expect @open(parts_model.part_in(line)) }
  }
}

test "a mechanic who follows the finished steps spills nothing, and pours in just what's ordered" (
  designs: [Design; 5],
  circuits: [Circuit; 2],
  layers: Slot,
  jobs: List<Job>,
) {
  var plant = Plant.with_fillers(designs, circuits)
  catalog = parts.parse(plant.parts_file())

  // The writer takes back each step that's flagged, since nothing can be finished until then.
  for job in plant.expand(jobs + sentence_model.opening(layers).map(step => Job.work(step))) {
    var longer = copy plant
    if longer.add(job) { plant = longer }
  }

  var procedure = plant.manual.text()
  if not plant.shop().is_finished() or plant.is_full != [true, true] {
    expect instructions.write(catalog, procedure) fails :loose_end(_)
    procedure += draft.write(catalog, procedure).text
  }

  finished = instructions.write(catalog, procedure)
  steps = finished.lines().filter_map(line => line.cut_text(". ").1)
  for sentence in steps[plant.manual.lines.size..] { plant.follow_drafted(sentence) }
  expect plant.shop().is_finished() and plant.is_full == [true, true]

  orders = finished.lines().filter(line => line.starts_with("- "))
  part_count = listing.count(part => plant.shop().new_pieces(part) > 0)
  expect orders[part_count..].map(line => copy line)
    == [0, 1]
      .filter(fluid => plant.poured[fluid] > 0)
      .map(fluid => "- {written(plant.poured[fluid], fluid)} of {fluid_names[fluid]}")
}

// How many pieces of each part a draft has to take off. Each round adds what the last calls for.
fn Plant.due_off(self) -> [Int; 5] {
  shop = @shop()
  var due = [0; 5]
  for _ in 0..10 {
    for part in listing {
      is_in_the_way = listing.any(inner => due[inner] > 0 and shop.blocks(part, inner))
      gets_spoiled = shop.spoilings.any(link => link.0 == part and due[link.1] > 0)
      is_opened = [0, 1].any(fluid => {
        circuit = @circuits[fluid]
        runs_out = listing.any(other => due[other] > 0 and circuit.is_closed_by(other))
        (circuit.drain == part and @is_full[fluid] and runs_out)
          or (circuit.filler == Slot(part) and (runs_out or not @is_full[fluid]))
      })

      fitted = shop.count(part, :fitted)
      due[part] = if is_in_the_way or gets_spoiled {
        fitted
      } else {
        min(fitted, max(shop.spoiled(part), Int(is_opened)))
      }
    }
  }

  due
}

// Takes off every piece that can come off with no spill, and says whether that's enough.
fn Plant.can_take_off(self, due: [Int; 5]) -> Bool {
  var bare = copy self
  for _ in 0..@shop().pieces.size {
    for part in listing {
      var tried = copy bare
      if tried.manual.workshop.perform(:take_off, part) and tried.open(part) { bare = tried }
    }
  }

  listing.all(part => pieces_off(bare.shop(), part) - pieces_off(@shop(), part) >= due[part])
}

test "a draft leaves nothing spoiled, takes off no more than it must, and is refused only if stuck" (
  designs: [Design; 5],
  circuits: [Circuit; 2],
  spoilings: Spoilings,
  layers: Slot,
  jobs: List<Job>,
  is_closed_again: Bool,
) {
  var plant = Plant.with_fillers(designs, circuits)
  plant.manual.workshop.spoil(spoilings)
  catalog = parts.parse(plant.parts_file())

  // Random steps seldom close the machine over a spoiled piece, or refill it.
  opening = sentence_model.opening(layers)
  var all_jobs = jobs + opening.map(step => Job.work(step))
  if is_closed_again {
    for step in opening.reversed() {
      all_jobs += [:work(Drawn { ..step, job: :refit }), :work(Drawn { ..step, job: :fit_new })]
    }

    all_jobs += [:fill(0), :fill(1)]
  }

  for job in plant.expand(all_jobs) {
    var longer = copy plant
    if longer.add(job) { plant = longer }
  }

  (procedure, before, due) = (plant.manual.text(), copy plant.shop(), plant.due_off())
  if not plant.can_take_off(due) {
    expect draft.write(catalog, procedure) fails :trapped(_)
    return
  }

  drafted = draft.write(catalog, procedure).text catch :nothing_off { "" }
  for line in drafted.lines() {
    if line.ends_with(".") { plant.follow_drafted(line) }
  }

  shop = plant.shop()
  expect shop.is_finished() and plant.is_full == [true, true]
  finished = instructions.write(catalog, procedure + drafted)
  for part in listing {
    expect shop.spoiled(part) == 0
    expect shop.history[before.history.size..].count(done => done == (Deed.take_off, part))
      == due[part]
    new = shop.new_pieces(part)
    expect finished.contains("- {new} {names[part]}") == (new > 0)
  }
}
