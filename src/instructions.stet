// The finished instructions, in Markdown: what to order, and then the numbered steps.
import ./flagging
import ./line_kinds
import ./machine { Machine }
import ./parts { Catalog }
import ./review { Review, fills_in, new_pieces_in }

// Why the procedure isn't finished.
pub type Unfinished = flagged(offset: Size) | loose_end(Text)

pub fn write(catalog: Catalog, procedure: Str) -> Text {
  // Instructions are written just when no step is flagged, and the machine ends up whole.
  claim if Review.new(catalog, procedure) returns checked {
    succeeds == (checked.end.is_whole() and every step in checked.steps { step.flags.is_empty() })
  }

  checked = Review.new(catalog, procedure)
  if checked.first_flagged() is some(offset) { fail Unfinished.flagged(offset) }
  if loose_end(checked.end) is some(problem) { fail Unfinished.loose_end(problem) }

  title = if catalog.title.is_empty() { "Repair instructions" } else { catalog.title[..] }
  "# {title}\n\n## New parts to order\n\n{order_list(checked)}{numbered_steps(procedure)}"
}

// Describes something that's still off the machine, on the bench or empty.
pub fn loose_end(current: Machine) -> Text? {
  claim (result is none) == current.is_whole()

  for id, tally in current.tallies {
    missing = current.missing(id)
    if missing > 0 {
      return "{flagging.pieces_are(current, id, missing)} still to be fitted"
    }

    if tally.on_bench > 0 {
      return "an old {current.parts[id].name} is left on the bench"
    }
  }

  empty = try current.levels.find_where(level => not level.is_full)
  "the {current.fluids[empty].name} is empty"
}

data Order { part: Size, count: Int }

fn orders(checked: Review) -> List<Order> {
  // Each part that gets new pieces is ordered once, and no other is.
  claim every id in 0..checked.end.parts.size {
    result.count(order => order.part == id)
      == if new_pieces_in(checked.steps, id) > 0 { 1 } else { 0 }
  }

  claim every order in result {
    order.part < checked.end.parts.size and order.count == new_pieces_in(checked.steps, order.part)
  }

  var found = List<Order>()
  for id, tally in checked.end.tallies {
    invariant every other, each_tally in checked.end.tallies {
      found.count(order => order.part == other)
        == if other < id and each_tally.replacements > 0 { 1 } else { 0 }
    }

    if tally.replacements > 0 { found.push(Order { part: id, count: tally.replacements }) }
  }

  found
}

data FluidOrder { fluid: Size, fills: Int }

fn fluid_orders(checked: Review) -> List<FluidOrder> {
  // Each fluid that's filled is ordered once, for just the fillings in the steps, and no other is.
  claim every id in 0..checked.end.fluids.size {
    result.count(order => order.fluid == id) == if fills_in(checked.steps, id) > 0 { 1 } else { 0 }
  }

  claim every order in result {
    order.fluid < checked.end.fluids.size and order.fills == fills_in(checked.steps, order.fluid)
  }

  var found = List<FluidOrder>()
  for id, level in checked.end.levels {
    invariant every other, each_level in checked.end.levels {
      found.count(order => order.fluid == other)
        == if other < id and each_level.fills > 0 { 1 } else { 0 }
    }

    if level.fills > 0 { found.push(FluidOrder { fluid: id, fills: level.fills }) }
  }

  found
}

fn order_list(checked: Review) -> Text {
  var list = ""
  for order in orders(checked) {
    part = checked.end.parts[order.part]
    list.add(order_line("{order.count} {part.noun(order.count)}", part.order_number))
  }

  for order in fluid_orders(checked) {
    fluid = checked.end.fluids[order.fluid]
    list.add(order_line("{fluid.amount.spell(order.fills)} of {fluid.name}", fluid.order_number))
  }

  if list.is_empty() { "None.\n" } else { list }
}

fn order_line(item: Str, number: Str) -> Text {
  if number.is_empty() { "- {item}\n" } else { "- {item}, part number {number}\n" }
}

// Each line is one step, and the numbers run on from one section to the next.
fn numbered_steps(procedure: Str) -> Text {
  var text = "", step_count = 0, previous = line_kinds.LineKind.blank
  for line in procedure.split('\n') {
    kind = line_kinds.of(line)
    if kind == :blank { continue }
    if previous == :blank and kind != :heading { text.add("\n## Procedure\n") }
    if not (kind == :step and previous == :step) { text.add("\n") }
    if kind == :heading {
      level = line_kinds.heading_level(line) + 1
      text.add("{"#".repeat(level)} {line_kinds.heading_title(line)}\n")
    } else if kind == :remark {
      text.add("> {line_kinds.without_marker(line).trim()}\n")
    } else {
      step_count += 1
      text.add("{step_count}. {line_kinds.without_marker(line).trim()}\n")
    }

    previous = kind
  }

  text
}
