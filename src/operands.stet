// Reads the operands of a line of assembly: names, registers, quoted text and sums.
import scan { Scanner }

// r0 to r15, then sp, and then one that a program can't name.
pub type Register = u8 where it <= zero_register
pub const stack_pointer = 16

// Always holds 0, and stands in wherever an operand has no register.
pub const zero_register = 17

// The values of the constants and addresses that have been declared so far.
pub type Symbols = Map<Text, Int>

// Up to two registers and a constant, which the machine adds together.
pub data Sum {
  first: Register = zero_register,
  second: Register = zero_register,
  constant: Int = 0,
}

const name_bytes = ascii_set_where(c => c is 'a'..='z' | 'A'..='Z' | '0'..='9' | '_')
const term_bytes = ascii_set_where(c => name_bytes.has(c) or c == '.')
const too_large = "the number doesn't fit in 64 bits"

pub fn scanner(line: Str) -> Scanner { scan.new(line, scan.Comments { line: ";" }) }

// Skips to the next token, and returns its offset.
pub fn token_start(edit line: Scanner) -> Size {
  _ = line.skip_to_token()
  line.offset()
}

fn register_named(word: Str) -> Register? {
  if word == "sp" { return stack_pointer }
  number = try (try word.strip_prefix("r")).parse_digits(10)
  if number < stack_pointer { u8(number) } else { none }
}

pub fn name(edit line: Scanner) -> Str {
  start = token_start(edit line)
  word = line.eat_word(name_bytes)
  if word.is_empty() or word[0].is_digit() { fail line.error_at(start, "expected a name") }
  if register_named(word) is not none { fail line.error_at(start, "{word} is a register") }
  word
}

pub fn register(edit line: Scanner) -> Register {
  start = token_start(edit line)
  register_named(line.eat_word(name_bytes)) else fail line.error_at(start, "expected a register")
}

pub fn constant(edit line: Scanner, symbols: Symbols) -> Int { sum(edit line, symbols, 0).constant }

// A value has at most one register, which is `first`.
pub fn value(edit line: Scanner, symbols: Symbols) -> Sum { sum(edit line, symbols, 1) }

pub fn address(edit line: Scanner, symbols: Symbols) -> Sum {
  line.expect_token("[")
  inside = sum(edit line, symbols, 2)
  line.expect_token("]")
  inside
}

// Reads a list of bytes and quoted texts.
pub fn bytes(edit line: Scanner, symbols: Symbols) -> List<u8> {
  var all = List<u8>()
  loop {
    start = token_start(edit line)
    if line.eat("\"") {
      all.extend(quoted(edit line, '"'))
    } else {
      byte = u8.of(constant(edit line, symbols))
      all.push(byte else fail line.error_at(start, "a byte is from 0 to 255"))
    }

    if not line.eat_token(",") { return all }
  }
}

fn sum(edit line: Scanner, symbols: Symbols, max_registers: Int) -> Sum {
  var total = Sum {}, register_count = 0, is_negative = line.eat_token("-")
  loop {
    start = token_start(edit line)
    var ahead = line
    if register_named(ahead.eat_word(term_bytes)) is some(added) {
      if is_negative {
        fail line.error_at(start, "a register can't be subtracted here")
      }

      if register_count == max_registers { fail line.error_at(start, "too many registers") }
      if register_count == 0 { total.first = added } else { total.second = added }
      register_count += 1
      line = ahead
    } else {
      term = product(edit line, symbols)
      so_far = total.constant
      next = if is_negative { so_far.checked_sub(term) } else { so_far.checked_add(term) }
      total.constant = next else fail line.error_at(start, too_large)
    }

    is_negative = line.eat_token("-")
    if not is_negative and not line.eat_token("+") { return total }
  }
}

fn product(edit line: Scanner, symbols: Symbols) -> Int {
  start = token_start(edit line)
  var total = factor(edit line, symbols)
  while line.eat_token("*") {
    total = total.checked_mul(factor(edit line, symbols)) else fail line.error_at(start, too_large)
  }

  total
}

fn factor(edit line: Scanner, symbols: Symbols) -> Int {
  start = token_start(edit line)
  if line.eat("'") {
    [byte] = quoted(edit line, '\'') else fail line.error_at(start, "expected one character")
    return byte
  }

  word = line.eat_word(term_bytes)
  if word.is_empty() or register_named(word) is not none {
    fail line.error_at(start, "expected a number")
  }

  if word[0].is_digit() {
    return number(word) else fail line.error_at(start, "{word} isn't a 64-bit number")
  }

  symbols.get(word) else fail line.error_at(start, "{word} isn't declared above")
}

// A hexadecimal number gives all 64 bits, including the sign.
fn number(word: Str) -> Int? {
  digits = word.replace("_", "")
  if digits.strip_prefix("0x") is some(hex) { return Int.wrap(try hex.parse_digits_u64(16)) }
  digits.parse_digits(10)
}

table escaped(letter: u8) -> u8? {
  'n'                 => '\n'
  't'                 => '\t'
  '0'                 => 0
  '\\' or '"' or '\'' => letter
  else                => none
}

// Reads the rest of a quoted text, and its closing quote.
fn quoted(edit line: Scanner, quote: u8) -> List<u8> {
  var text = ""
  loop {
    start = line.offset()
    char = line.next() else fail line.error("the quote isn't closed")
    if char == Char(quote) { return text.into_bytes() }
    if char != '\\' {
      text.push_char(char)
      continue
    }

    byte = escaped(line.peek_byte() else fail line.error("the quote isn't closed"))
    text.push_char(Char(byte else fail line.error_at(start, "unknown escape")))
    _ = line.next()
  }
}
