// The number that's typed before a command: how it's written, what a command does with it, and what
// it means. It's made of digits and decimal marks, and spaces may follow it.
import ./refusals { Refusal }

// Long enough to cross the plot, in centimeters.
pub type Number = Int where 0 <= it <= 99_999

// `text` is just as it was typed. It's none until a number is begun, and once that's used up.
pub type TypedNumber { pub readonly text: Text? = none }

pub fn TypedNumber.new() -> TypedNumber { TypedNumber {} }

pub fn can_begin_with(char: Char) -> Bool { char is '0'..='9' | '.' | ',' }

// Once a number is begun, any character joins it, even one that spoils it.
pub fn TypedNumber.add(edit self, char: Char) {
  if @text is not none or can_begin_with(char) { @text = "{@text else ""}{char}" }
}

const line_breaks_and_tabs = ascii_set("\r\n\t")

// Returns false, and changes nothing, if the number would be all blanks.
pub fn TypedNumber.paste(edit self, pasted: Str) -> Bool {
  typed = "{@text else ""}{pasted.split_in(line_breaks_and_tabs).list().join(" ")}"
  if typed.is_blank() { return false }
  @text = Text(typed.trim_start())
  true
}

pub fn TypedNumber.backspace(edit self) {
  var typed = @text.take() else return
  _ = typed.pop()
  if not typed.is_empty() { @text = typed }
}

// What a command does if a number was typed before it.
pub type NumberRule =
  | reads_length
  | reads_courses
  // It's refused, since it would edit the house without the number, and so not as it was meant.
  | refuses
  // It uses up a good number. A spoiled one stays, since the key may be more of its unit, as the n
  // is in "36in".
  | keeps_spoiled
  // The same, but it doesn't run while the number is spoiled, since it would hide the warning.
  | waits_if_spoiled
  // Its letter joins the number instead, since it may begin a unit, as c does in "90cm".
  | spoils(Char)
  // It drops the number instead of running.
  | cancels
  // It drops any number, and runs.
  | ignores

// Whether a command is to run, and with what length or count.
pub type Verdict = run(Number?) | skip

// Fails with a Refusal if the command can't take this number, which is then used up all the same.
pub fn TypedNumber.hand_over(edit self, rule: NumberRule) -> Verdict {
  typed = @text.take() else return :run(none)
  if rule is :keeps_spoiled | :waits_if_spoiled and is_spoiled(typed) { @text = typed }

  match rule {
    :reads_length => :run(length(typed))
    :reads_courses => :run(courses(typed))
    :refuses => fail Refusal.takes_no_number
    :waits_if_spoiled if is_spoiled(typed) => :skip
    :keeps_spoiled | :waits_if_spoiled | :ignores => :run(none)
    :spoils(letter) => {
      @text = "{typed}{letter}"
      :skip
    }
    :cancels => :skip
  }
}

// The mistakes that are pointed out while a number is still being typed.
pub type Mistake = spoiled | too_many_digits

pub fn TypedNumber.mistake(self) -> Mistake? {
  typed = try @text
  if is_spoiled(typed) { return :spoiled }
  if not has_mark(typed) and value_of(typed.trim_end().bytes) is none { return :too_many_digits }
  none
}

fn is_mark(byte: u8) -> Bool { byte is '.' | ',' }
fn has_mark(typed: Str) -> Bool { typed.bytes.any(byte => is_mark(byte)) }

// Whether it has any other character, or a space inside it.
fn is_spoiled(typed: Str) -> Bool {
  typed.trim_end().bytes.any(byte => not byte.is_digit() and not is_mark(byte))
}

// Returns centimeters. A number with a mark is in meters.
fn length(typed: Str) -> Number {
  spec number = typed.trim_end()
  claim if succeeds { number.bytes.all(byte => byte is '0'..='9' | '.' | ',') }
  claim if succeeds and not has_mark(number) { result == value_of_digits(number.bytes, 10) }
  claim every at, byte in number.bytes {
    if succeeds and is_mark(byte) {
      (meters, decimals) = (number.bytes[..at], number.bytes[at + 1..])
      decimals.size <= 2
        and result
          == 100 * value_of_digits(meters, 10)
            + value_of_digits(decimals, 10) * if decimals.size == 1 { 10 } else { 1 }
    }
  }

  if is_spoiled(typed) { fail Refusal.spoiled_number }

  var digits = copy typed.trim_end().bytes
  if digits.count(byte => is_mark(byte)) > 1 { fail Refusal.second_mark }
  if digits.find_where(byte => is_mark(byte)) is some(at) {
    _ = digits.remove(at)
    decimals = digits.size - at
    if digits.is_empty() { fail Refusal.no_digit }
    if decimals > 2 { fail Refusal.too_many_decimals }
    digits.grow_by(2 - decimals, '0')
  }

  value_of(digits) else fail Refusal.off_plot
}

fn courses(typed: Str) -> Number {
  if is_spoiled(typed) { fail Refusal.spoiled_number }
  if has_mark(typed) { fail Refusal.mark_in_courses }
  value_of(typed.trim_end().bytes) else fail Refusal.too_many_digits
}

// Returns none if it's too large.
fn value_of(digits: [u8]) -> Number? { Number.of(try digits.parse_digits(10)) }
