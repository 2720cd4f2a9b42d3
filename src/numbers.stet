// Reads the number that was typed before a command, which is made of digits and decimal marks.
// Spaces may follow it.
import ./refusals { Refusal }

// Long enough to cross the plot, in centimeters.
pub type Number = Int where 0 <= it <= 99_999

pub fn is_mark(byte: u8) -> Bool { byte is '.' | ',' }
pub fn has_mark(typed: Str) -> Bool { typed.bytes.any(byte => is_mark(byte)) }

// Whether it has any other character, or a space inside it.
pub fn is_spoiled(typed: Str) -> Bool {
  typed.trim_end().bytes.any(byte => not byte.is_digit() and not is_mark(byte))
}

// Returns centimeters. A number with a mark is in meters.
pub fn length(typed: Str) -> Number {
  spec number = typed.trim_end()
  claim if succeeds { number.bytes.all(byte => byte is '0'..='9' | '.' | ',') }
  claim if succeeds and not has_mark(number) { result == value_of_digits(number.bytes, 10) }
  claim every at, byte in number.bytes {
    if succeeds and is_mark(byte) {
      (meters, decimals) = (number.bytes[..at], number.bytes[at + 1..])
      decimals.size <= 2
        and result
          == 100 * value_of_digits(meters, 10)
            + value_of_digits(decimals, 10) * if decimals.size == 1 { 10 } else { 1 }
    }
  }

  if is_spoiled(typed) { fail Refusal.spoiled_number }

  var digits = copy typed.trim_end().bytes
  if digits.count(byte => is_mark(byte)) > 1 { fail Refusal.second_mark }
  if digits.find_where(byte => is_mark(byte)) is some(at) {
    _ = digits.remove(at)
    decimals = digits.size - at
    if digits.is_empty() { fail Refusal.no_digit }
    if decimals > 2 { fail Refusal.too_many_decimals }
    digits.grow_by(2 - decimals, '0')
  }

  value_of(digits) else fail Refusal.off_plot
}

pub fn courses(typed: Str) -> Number {
  if is_spoiled(typed) { fail Refusal.spoiled_number }
  if has_mark(typed) { fail Refusal.mark_in_courses }
  value_of(typed.trim_end().bytes) else fail Refusal.too_many_digits
}

pub fn has_too_many_digits(typed: Str) -> Bool {
  not has_mark(typed) and value_of(typed.trim_end().bytes) is none
}

// Returns none if it's too large.
fn value_of(digits: [u8]) -> Number? { Number.of(try digits.parse_digits(10)) }
