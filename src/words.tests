// Text in parentheses is left out.
import ./helpers { outcome }
import ./samples { plug_and_washer_off }

test "an aside with parentheses of its own hides no part, and moves none" {
  expect outcome("Remove the drain plug (item 3(a)) and the sealing washer.") == plug_and_washer_off
  expect outcome("Wait (see fig. 3(a), and remove the drain plug only if told to).") == ""
}

const aside_pieces: List<Text> = ["(", "(", ")", "see fig. 3", ", remove the gasket", ". Do not"]

test "an aside changes nothing, whatever is in it" (picks: List<u8>) {
  var aside = "(", depth = 1
  for pick in picks {
    piece = aside_pieces[pick % aside_pieces.size]
    if piece == ")" and depth == 1 { continue }
    depth += piece.count("(") - piece.count(")")
    aside.add(" {piece}")
  }

  aside.add(")".repeat(depth))
  words = "Remove the drain plug and the sealing washer .".words().list()
  for at in 0..=words.size {
    step = "{words[..at].join(" ")} {aside} {words[at..].join(" ")}"
    expect (step, outcome(step)) == (step, plug_and_washer_off)
  }
}
