import ./parts_model { Deed, Design, Few, Slot, Workshop, listing, names }
import ./samples { housing, opening }

fn redrafted(catalog: Catalog, procedure: Str) -> Text {
  draft = write(catalog, procedure)
  "{procedure[..draft.start]}{draft.text}{procedure[draft.end..]}"
}

const closing = "Refit the cover.\nRefit the four cover screws (25 Nm).\n"

test "the reassembly is added under a heading" {
  removal = "{opening}Remove the seal. Remove the bearings. Discard one."
  expect redrafted(housing(), removal) == """
    {removal}

    # Reassembly
    Refit one bearing.
    Fit a new bearing.
    Discard the old seal.
    Fit a new seal.
    {closing}
    """
}

test "an earlier draft is replaced, and the sections around it are kept" {
  expect redrafted(housing(), "{opening}## reassembly\nRefit the lid.\n# Test\nRun it.\n# End")
    == "{opening}## reassembly\n{closing}\n# Test\nRun it.\n# End"
  expect redrafted(housing(), "{opening}# Reassembly") == "{opening}# Reassembly\n{closing}"
}

test "drafting twice changes nothing" {
  once = redrafted(housing(), opening)
  expect redrafted(housing(), once) == once
}

test "there's no draft from a flagged procedure, or with nothing off" {
  expect write(housing(), "Wait. Remove the cover.") fails :flagged(6)
  expect write(housing(), "") fails :nothing_off
  expect write(housing(), "{opening}{closing}") fails :nothing_off
}

test "a fitting note is never read as a step" {
  catalog = parts.parse("part: cap\nnote: See (b). Remove the cap")
  expect write(catalog, "Remove the cap.").text
    .ends_with("Refit the cap (See [b]. Remove the cap).\n")
}

test "a draft that would be misread is refused" {
  // "Refit the two way valves" would fit the wrong part.
  catalog = parts.parse("part: way valve\nquantity: 2\npart: two way valve")
  expect write(catalog, "Remove both way valves.") fails :ambiguous_names
}

test "a draft that needs more new pieces than can be counted is refused" {
  catalog = parts.parse("part: pin\nquantity: {Int.max_value()}\nreplace: yes")
  expect write(catalog, "Remove a pin.") fails _
}

table wording(deed: Deed) -> (Str, Str) {
  :take_off   => ("Remove", "")
  :throw_away => ("Discard", "old ")
  :put_back   => ("Refit", "")
  :put_new    => ("Fit", "new ")
}

test "flags, counts and drafts agree with the model" (
  designs: [Design; 5],
  opened: Slot,
  steps: List<(Deed, Slot, Few)>,
) {
  var workshop = Workshop.new(designs), procedure = ""
  catalog = parts.parse(workshop.parts_file())

  // Random steps seldom get far inside, so the outer parts come off first.
  opening_steps =
    List.filled_by(opened, part => (Deed.take_off, Slot(part), designs[part].quantity))
  for (deed, part, count) in opening_steps + steps {
    var tried = copy workshop, is_sound = true
    for _ in 0..count { is_sound = is_sound and tried.perform(deed, part) }
    (verb, age) = wording(deed)
    longer = "{procedure}{verb} {count} {age}{names[part]}s.\n"
    expect Review.new(catalog, longer).flagged_count() == if is_sound { 0 } else { 1 }
    if is_sound { (workshop, procedure) = (tried, longer) }
  }

  for id, tally in Review.new(catalog, procedure).end.tallies {
    expect tally.fitted == workshop.count(listing[id], :fitted)
    expect tally.on_bench == workshop.count(listing[id], :bench)
    expect tally.discarded == workshop.count(listing[id], :bin)
  }

  draft = write(catalog, procedure) catch :nothing_off { Draft { start: 0, end: 0, text: "" } }
  for line in draft.text.lines() {
    if line.ends_with(".") { workshop.follow_drafted(line) }
  }

  expect workshop.is_finished()
}

type Share { part: Slot, count: Few, is_new: Bool }
type Group = List<Share> where 2 <= it.size <= 4
type Joiner = Int where 0 <= it < 5

// Returns the workshop afterward, if a mechanic could do all of these in some order.
fn Workshop.after_any_order(self, jobs: List<(Deed, Share)>) -> Workshop? {
  if jobs.is_empty() { return copy self }
  for at, (deed, share) in jobs {
    var tried = copy self, rest = copy jobs, is_sound = true
    _ = rest.remove(at)
    for _ in 0..share.count { is_sound = is_sound and tried.perform(deed, share.part) }
    if is_sound and tried.after_any_order(rest) is some(done) { return done }
  }

  none
}

fn joined_sentence(jobs: List<(Deed, Share)>, joiner: Joiner) -> Text {
  listed = jobs.map(((deed, share)) => "{share.count} {wording(deed).1}{names[share.part]}s")
  joining: List<Str> = ["with", "together with", "along with", "complete with", "and with them"]
  "{wording(jobs[0].0).0} {listed[0]} {joining[joiner]} {listed[1..].join(" and ")}.\n"
}

test "joined parts all move, with no flag if any order would work" (
  designs: [Design; 5],
  shuffle: [u8; 5],
  is_new: [Bool; 5],
  groups: List<(Bool, Group)>,
  joiner: Joiner,
) {
  var workshop = Workshop.new(designs), procedure = ""
  catalog = parts.parse(workshop.parts_file())

  // Random groups are seldom sound, so the whole machine first comes apart, and goes back together.
  whole = listing.sorted_by(part => shuffle[part]).map(part => Share {
    part: Slot(part),
    count: designs[part].quantity,
    is_new: is_new[part] or designs[part].is_single_use,
  })

  var steps: List<(Bool, List<Share>)> = [(false, whole), (true, whole)]
  for (is_fitting, shares) in groups { steps.push((is_fitting, shares)) }
  for (is_fitting, shares) in steps {
    jobs = shares.map(share => {
      deed: Deed = if not is_fitting {
        :take_off
      } else if share.is_new {
        :put_new
      } else {
        :put_back
      }

      (deed, share)
    })

    longer = procedure + joined_sentence(jobs, joiner)
    done = workshop.after_any_order(jobs)
    expect Review.new(catalog, longer).flagged_count() == if done is none { 1 } else { 0 }
    if done is some(next) { (workshop, procedure) = (next, longer) }
    for id, tally in Review.new(catalog, procedure).end.tallies {
      expect tally.fitted == workshop.count(listing[id], :fitted)
      expect tally.on_bench == workshop.count(listing[id], :bench)
    }
  }
}

test "joined parts are all replaced or discarded, with no flag if any order would work" (
  designs: [Design; 5],
  shuffle: [u8; 5],
  is_left_out: [Bool; 5],
  is_renewal: Bool,
  joiner: Joiner,
) {
  start = Workshop.new(designs)
  named = listing.filter(part => not is_left_out[part]).sorted_by(part => shuffle[part])
  if named.size < 2 { return }
  shares =
    named.map(part => Share { part: Slot(part), count: designs[part].quantity, is_new: false })
  removals = shares.map(share => (Deed.take_off, share))
  sentence = joined_sentence(removals, joiner)
    .replace("Remove", if is_renewal { "Replace" } else { "Discard" })
  review = Review.new(parts.parse(start.parts_file()), sentence)

  expect review.flagged_count() == if start.after_any_order(removals) is none { 1 } else { 0 }
  for id, tally in review.end.tallies {
    quantity = designs[listing[id]].quantity
    gone = if is_left_out[listing[id]] { 0 } else { quantity }
    new = if is_renewal { gone } else { 0 }
    expect (tally.fitted, tally.on_bench, tally.discarded, tally.replacements)
      == (quantity - gone + new, 0, gone, new)
  }
}

type Level = Int where 1 <= it <= 4

test "a draft replaces all up to the next heading of its own level or higher, and no more" (
  level: Level,
  later: List<(Level, Bool)>,
) {
  above = "{opening}{"#".repeat(level)} Reassembly\n"
  var inside = "", below = ""
  for (depth, is_indented) in later {
    section = "{if is_indented { "  " } else { "" }}{"#".repeat(depth)} More #\nWait.\n"
    if depth > level and below.is_empty() { inside.add(section) } else { below.add(section) }
  }

  gap = if below.is_empty() { "" } else { "\n" }
  expect redrafted(housing(), above + inside + below) == above + closing + gap + below
}
