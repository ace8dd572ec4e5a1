// How much of a fluid there is, such as 1.8 L.
import ./words

pub type Thousandths = Decimal(3)

pub data Amount { number: Thousandths, unit: Text }

// Reads a number above zero with up to three decimals, and then one word.
pub fn Amount.read(text: Str) -> Amount? {
  [digits, unit] = text.words().list() else return none
  number = try read_number(digits)
  is_word = words.tokens(unit) is [token] and token.is_word and token.end - token.start == unit.size
  if number <= 0 or not is_word or unit[0].is_digit() { return none }
  if digits.cut('.').1 is some(decimals) and decimals.size > 3 { return none }
  Amount { number, unit }
}

// There's no sign, and no exponent.
fn read_number(digits: Str) -> Thousandths? {
  if digits.bytes.all(byte => byte.is_digit() or byte == '.') {
    Thousandths.read(digits)
  } else {
    none
  }
}
