// Splits a procedure into sentences, each with what it tells the mechanic to do.
import ./line_kinds
import ./parts { Catalog }
import ./phrases { Target }
import ./pouring { Pouring }
import ./reader { Reader }
import ./reminders
import ./respelling
import ./verbs { Verb }
import ./words { Token }

// All but the first four are steps that would move something, but can't be followed as they're
// written.
pub type Instruction =
  | act(Verb, Target)
  | act_if_fitted(Verb, Target)       // Work on a longer name, such as "the gasket face".
  | act_together(Verb, List<Target>)  // The order in which they're written doesn't matter.
  | pour(Pouring)
  | unknown_part(Text)
  | no_object(verb: Text)
  | no_count(verb: Text)
  | misspelled(intended: Text)
  | broken_line
  | unclear_age(Target)
  | doubtful(Verb, Target)  // It may be meant, as in "toss it in the bin" and "or the gasket".
  | taken_as_off(Target)    // It follows "by removing" or "after removing".
  | new_for_later(Target)   // As in "fit a new one on reassembly".

pub fn Instruction.targets(self) -> List<Target> {
  match self {
    :act(_, target) | :act_if_fitted(_, target) => [target]
    :act_together(_, targets) => targets
    else => []
  }
}

// The range is in bytes from the start of the procedure, and a Target's is from the start of the
// sentence's line. A bullet or a step number belongs to the sentence after it.
pub data Sentence { start: Size, end: Size, line_start: Size, instructions: List<Instruction> }

pub fn read(catalog: Catalog, procedure: Str) -> List<Sentence> {
  var found = List<Sentence>(), reader = Reader.new(), line_start: Size = 0, above: Str = ""
  for line in procedure.split('\n') {
    indent = line.size - line.trim_start().size
    if line_kinds.goes_on_from(above, line) {
      reader = Reader.new()
      found.push(Sentence {
        start: line_start + indent,
        end: line_start + line.trim_end().size,
        line_start,
        instructions: [:broken_line],
      })
    } else if line_kinds.of(line) == :step {
      text_start = line.size - line_kinds.without_marker(line).size
      written = words.tokens(line)
      text = written[written.partition_point(token => token.start < text_start)..]
      for index, tokens in split_sentences(respelling.spell_out(catalog, text)) {
        bare = reminders.strip(catalog, tokens)
        found.push(Sentence {
          start: line_start + if index == 0 { indent } else { tokens[0].start },
          end: line_start + tokens[tokens.size - 1].end,
          line_start,
          instructions: reader.read_sentence(
            catalog,
            if bare is some(rest) { rest[..] } else { tokens },
          ),
        })
      }
    }

    line_start += line.size + 1
    above = line
  }

  found
}

fn split_sentences(line: [Token]) -> List<[Token]> {
  var found = List<[Token]>(), start: Size = 0
  for at, token in line {
    if token.key is "." | "!" | "?" or at == line.size - 1 {
      found.push(line[start..at + 1])
      start = at + 1
    }
  }

  found
}
