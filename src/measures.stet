// Finds the amounts that a filling gives, as in "with 2 L of oil" and "with oil, about two quarts".
import ./amounts { Amount }
import ./parts { Catalog }
import ./phrases
import ./words { Token, key_at }

// Whether these words give any number or unit but those of `amount`. Not every number is an amount:
// "with SAE 90 oil to 10 mm below the hole" gives none.
pub fn contradict(catalog: Catalog, tokens: [Token], amount: Amount) -> Bool {
  var at = 0
  while at < tokens.size {
    if measure_at(catalog, tokens, at, amount) is some(measure) {
      if not amount.has_number(measure.digits) { return true }
      if measure.unit is some(unit) and not amount.has_unit(unit) { return true }
    }

    at += catalog.name_at(tokens[at..])?.1 else 1
  }

  false
}

type Measure { digits: Text, unit: Text? }

fn measure_at(catalog: Catalog, tokens: [Token], at: Size, amount: Amount) -> Measure? {
  (word, next) = (tokens[at].key, key_at(tokens, at + 1))
  if catalog.name_at(tokens[at..]) is not none { return none }

  // With "of", even "a litre" and "several litres" are amounts.
  if is_unit(next, amount) and (starts_number(word) or key_at(tokens, at + 2) == "of") {
    return Measure { digits: digits_of(word), unit: next }
  }

  if not starts_number(word) { return none }
  digits_end = word.skip(0, number_marks)
  if 0 < digits_end < word.size {
    (digits, unit) = (word[..digits_end], word[digits_end..])
    return if is_unit(unit, amount) or next == "of" { Measure { digits, unit } } else { none }
  }

  if not leads_phrase(tokens, at) and next != "full" { return none }
  is_bare = next == "of"
    or phrases.is_phrase_end(tokens, at + 1)
    or catalog.name_at(tokens[at + 1..]) is not none
  Measure { digits: digits_of(word), unit: if is_bare { none } else { next } }
}

const number_marks = ascii_set("0123456789./-")

// A stray "n't" leaves an empty word.
fn starts_with_digit(word: Str) -> Bool { word.get(0) is some('0'..='9') }

fn starts_number(word: Str) -> Bool {
  starts_with_digit(word)
    or word == "half"
    or (word is not "a" | "an" | "both" and phrases.count_of(word) is not none)
}

fn digits_of(word: Str) -> Text {
  if phrases.count_of(word) is some(count) { "{count}" } else { word }
}

// Finds the number that starts here, or after words such as "about" and "up to".
pub fn number_after_hedges(tokens: [Token], start: Size) -> Size? {
  var at = start
  if words.phrase_key(tokens[at..].first_items(2)) is "up to" | "at least" { at += 2 }
  if key_at(tokens, at) is "about" | "around" | "approx." | "just" | "~"
      or phrases.is_adverb(key_at(tokens, at)) {
    at += 1
  }

  if starts_number((try tokens.get(at)).key) { at } else { none }
}

// As the comma in "1,8" is.
pub fn is_in_number(tokens: [Token], at: Size) -> Bool {
  tokens.get(at + 1) is some(next) and starts_with_digit(next.key) and tokens[at].end == next.start
}

// Whether a number comes first after the verb or a "with", where it can only be an amount.
fn leads_phrase(tokens: [Token], number_at: Size) -> Bool {
  start = (tokens[..number_at].find_last_where(token => token.key == "with") else -1) + 1
  number_after_hedges(tokens, start) == number_at
}

fn is_unit(word: Str, amount: Amount) -> Bool {
  amount.has_unit(word) or common_units.has(word.trim_suffix("s"))
}

const common_units: Set<Text> = Set.of([
  "l", "ltr", "liter", "litre", "ml", "milliliter", "millilitre", "cl", "dl", "cc", "cm3", "cm³",
  "gal", "gallon", "qt", "quart", "pt", "pint", "fl", "fl.oz", "oz", "ounce", "g", "gram", "kg",
  "kilo", "kilogram", "lb", "pound", "bottle", "can", "cup", "jug",
])
