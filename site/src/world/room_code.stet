// Writes a design as the code in its link, and reads it back. People keep these links, and browsers
// keep their work under a room's number, so neither may ever change.
//
// A design is ten digits: its floor, its switches, and where each of eight walls leads. Its code is
// twelve letters: a key, those digits shifted by the key, and a check on all that.
import ../rules/room { Seam }
import ./design { Design, FloorIndex, Switches, most_walls }

// With no vowels, a code can't spell a word.
const alphabet = "bcdfghjkmnpqrstvwxz"
const base = 19
const code_size = 12

// The key picks ten of these in a row, so that rooms which are alike have codes which aren't.
const shifts = [
  7, 15, 2, 11, 18, 4, 9, 0, 13, 6, 17, 3, 12, 8, 1, 16, 5, 14, 10, 2, 17, 9, 4, 13, 0, 11, 6, 15,
]

type Digit = Int where 0 <= it < 16
type Digits = [Digit; 10]

// A letter's place in the alphabet.
type Symbol = Int where 0 <= it < base

fn digits_of(design: Design) -> Digits {
  Switches { is_whitewashed, is_barred, is_tracked } = design.switches
  [
    design.floor,
    4 * bit(is_whitewashed) + 2 * bit(is_barred) + bit(is_tracked),
    digit_for(design, 0),
    digit_for(design, 1),
    digit_for(design, 2),
    digit_for(design, 3),
    digit_for(design, 4),
    digit_for(design, 5),
    digit_for(design, 6),
    digit_for(design, 7),
  ]
}

// A wall that's solid, or isn't there, is written as its own partner.
fn digit_for(design: Design, wall: Int) -> Digit {
  require 0 <= wall < most_walls

  exit = design.room.exit(wall) else return 2 * wall
  2 * exit.partner + bit(exit.is_flipped)
}

fn bit(is_on: Bool) -> Int {
  if is_on { 1 } else { 0 }
}

fn number_from(digits: Digits) -> Int {
  var number = 1
  for digit in digits { number = 16 * number + digit }
  number
}

// No two rooms have the same number, and it's far above those of the nine.
pub fn number_for(design: Design) -> Int {
  claim result >= 1 << 40

  number_from(digits_of(design))
}

fn symbols_for(digits: Digits) -> List<Symbol> {
  claim result.size == code_size and result[0] == number_from(digits) % base
  claim every at in 0..10 {
    result[at + 1] == (digits[at] + shifts[result[0] + at]) % base
  }

  claim result[11] == result[..11].sum() % base

  key = number_from(digits) % base
  var symbols: List<Symbol> = [key]
  for at, digit in digits { symbols.push((digit + shifts[key + at]) % base) }
  symbols.push(symbols.sum() % base)
  symbols
}

pub fn code_for(design: Design) -> Text {
  claim result.size == code_size
  claim every at in 0..code_size { result[at] == alphabet[symbols_for(digits_of(design))[at]] }

  var code = ""
  for symbol in symbols_for(digits_of(design)) { code.push(alphabet[symbol]) }
  code
}

// It's none if the code is damaged.
pub fn design_for(code: Str) -> Design? {
  // Only a room's own code opens it, and never a room with no doorway.
  claim if result is some(design) { code_for(design) == code and design.room.seams.size > 0 }

  design = try guess_design(code)
  if code_for(design) == code and design.room.seams.size > 0 { design } else { none }
}

// This heeds neither the check nor the second wall of each seam.
fn guess_design(code: Str) -> Design? {
  symbols = code.bytes.filter_map(letter => alphabet.find(letter))
  if symbols.size != code_size { return none }
  digits = List.filled_by(10, at => (symbols[at + 1] + base - shifts[symbols[0] + at]) % base)
  switches = Switches {
    is_whitewashed: digits[1] & 4 != 0,
    is_barred: digits[1] & 2 != 0,
    is_tracked: digits[1] & 1 != 0,
  }

  var seams = List<Seam>()
  for first, digit in digits[2..] {
    if digit / 2 > first {
      seams.push(Seam { first, second: digit / 2, is_flipped: digit % 2 == 1 })
    }
  }

  Design.joined(try FloorIndex.of(digits[0]), seams, switches)
}

proof fn a_digit_tells_exits_apart(one: Design, other: Design, wall: Int) {
  require 0 <= wall < most_walls
  claim (digit_for(one, wall) == digit_for(other, wall))
    == (one.room.exit(wall) == other.room.exit(wall))
}

proof fn digits_tell_rooms_apart(one: Design, other: Design) {
  claim (digits_of(one) == digits_of(other)) == one.is_same_room(other)

  prove every wall in 0..most_walls {
    (digits_of(one)[wall + 2] == digits_of(other)[wall + 2])
      == (one.room.exit(wall) == other.room.exit(wall))
  } by {
    a_digit_tells_exits_apart(one, other, wall)
  }
}

proof fn numbers_tell_digits_apart(one: Digits, other: Digits) {
  claim (number_from(one) == number_from(other)) == (one == other)
}

proof fn symbols_tell_digits_apart(one: Digits, other: Digits) {
  claim (symbols_for(one) == symbols_for(other)) == (one == other)
}

proof fn letters_tell_symbols_apart(one: Design, other: Design) {
  claim every at in 0..code_size {
    (code_for(one)[at] == code_for(other)[at])
      == (symbols_for(digits_of(one))[at] == symbols_for(digits_of(other))[at])
  }
}

proof fn no_symbol_differs_alone(one: [Symbol], other: [Symbol], changed: Int) {
  require one.size == code_size and other.size == code_size and 0 <= changed < code_size
  require one[11] == one[..11].sum() % base and other[11] == other[..11].sum() % base
  require every at in 0..code_size { at == changed or one[at] == other[at] }
  claim one[changed] == other[changed]
}

// The same room always has the same code and number, and no other room has either.
pub proof fn each_room_has_its_own_code(one: Design, other: Design) {
  claim (code_for(one) == code_for(other)) == one.is_same_room(other)
  claim (number_for(one) == number_for(other)) == one.is_same_room(other)

  digits_tell_rooms_apart(one, other)
  numbers_tell_digits_apart(digits_of(one), digits_of(other))
  symbols_tell_digits_apart(digits_of(one), digits_of(other))
  letters_tell_symbols_apart(one, other)
}

// A link opens exactly the room that it was made from, or is refused.
pub proof fn a_code_opens_no_other_room(made: Design) {
  claim if design_for(code_for(made)) is some(opened) { opened.is_same_room(made) }

  if design_for(code_for(made)) is some(opened) { each_room_has_its_own_code(opened, made) }
}

pub proof fn a_short_code_is_refused(made: Design, text: Str) {
  require text.size < code_for(made).size
  claim design_for(text) is none
}

pub proof fn one_changed_character_is_refused(made: Design, text: Str, changed: Int) {
  spec code = code_for(made)

  require text.size == code.size and 0 <= changed < code.size
  require every at in 0..code.size { (text[at] != code[at]) == (at == changed) }

  claim design_for(text) is none

  if design_for(text) is some(opened) {
    letters_tell_symbols_apart(opened, made)
    no_symbol_differs_alone(symbols_for(digits_of(opened)), symbols_for(digits_of(made)), changed)
  }
}
