// How much of a fluid there is, such as 1.8 L.
import ./words

pub type Thousandths = Decimal(3)

pub data Amount { number: Thousandths, unit: Text }

// Reads a number above zero with up to three decimals, and then one word.
pub fn Amount.read(text: Str) -> Amount? {
  [digits, unit] = text.words().list() else return none
  number = try read_number(digits)
  is_word = words.tokens(unit) is [token] and token.is_word and token.end - token.start == unit.size
  if number <= 0 or not is_word or unit[0].is_digit() { return none }
  if digits.cut('.').1 is some(decimals) and decimals.size > 3 { return none }
  Amount { number, unit }
}

// There's no sign, and no exponent.
fn read_number(digits: Str) -> Thousandths? {
  if digits.bytes.all(byte => byte.is_digit() or byte == '.') {
    Thousandths.read(digits)
  } else {
    none
  }
}

// Whether a step means this number. It may write "1.80" for 1.8.
pub fn Amount.has_number(self, digits: Str) -> Bool { read_number(digits) == @number }

pub fn Amount.has_unit(self, key: Str) -> Bool { words.phrase_key(words.tokens(@unit)) == key }

// Writes the exact total of so many of these, with no trailing zeros.
pub fn Amount.spell(self, times: Int = 1) -> Text {
  total = i128(@number.units) * times
  number = "{total / 1000}.{Int(total % 1000).zero_pad(3)}".without_trailing_zeros()
  "{number} {@unit}"
}
