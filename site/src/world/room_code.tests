import ../rules/samples { flipped, plain }
import ./design { design, designs_on, some_design }

test "every room that can be built has a code that opens it" {
  set_time_limit(120s)
  switches = Switches {
    is_whitewashed: each(false, true),
    is_barred: each(false, true),
    is_tracked: each(false, true),
  }

  for made in designs_on(each(0..9), switches) { expect design_for(code_for(made)) == made }
}

test "the order of the seams and of their walls makes no difference, but a switch does" {
  code = code_for(design(5, [flipped(0, 2), plain(1, 3)]))
  expect code_for(design(5, [plain(3, 1), flipped(2, 0)])) == code
  expect code_for(design(5, [plain(3, 1), flipped(2, 0)], Switches { is_barred: true })) != code
}

// These were worked out apart from this code. If they change, so do links that people have kept.
test "codes and numbers stay as they were first given out" {
  made = design(5, [flipped(0, 2), plain(1, 3)])
  expect number_for(made) == 0x1_50_5612_8ace and code_for(made) == "tjwpcqgjbwmw"
  orchard = design(8, [flipped(0, 4), plain(1, 5), plain(2, 6), plain(3, 7)], Switches {
    is_whitewashed: true,
  })

  expect number_for(orchard) == 0x1_84_9ace_1246 and code_for(orchard) == "swhjvkhfbspx"
}

test "a code that's cut short, or has one character changed, is refused" (pick: u16) {
  code = code_for(some_design(each(1, 5, 7), pick))
  for at in 0..code.size {
    expect design_for(code[..at]) is none and design_for(code[at + 1..]) is none
    for other in "abcdefghijklmnopqrstuvwxyzBCDFGHJKMNPQRSTVWXZ0123456789 -é".chars {
      changed = "{code[..at]}{other}{code[at + 1..]}"
      expect (design_for(changed) is none) == (changed != code)
    }
  }
}

// A code whose key and check are right, whatever its digits say.
pub fn forged(digits: [Int]) -> Text {
  var code = "", checked: Digits = [0; 10]
  for at, digit in digits { checked[at] = digit }
  for symbol in symbols_for(checked) { code.push(alphabet[symbol]) }
  code
}

test "a well-formed code for an impossible room is refused" {
  expect design_for(forged([2, 0, 4, 2, 0, 6, 8, 10, 12, 14])) == design(2, [plain(0, 2)])
  digits = each(
    [9, 0, 4, 2, 0, 6, 8, 10, 12, 14],  // There's no tenth floor.
    [2, 8, 4, 2, 0, 6, 8, 10, 12, 14],  // There's no fourth switch.
    [2, 0, 0, 2, 4, 6, 8, 10, 12, 14],  // It has no seams.
    [2, 0, 2, 0, 4, 6, 8, 10, 12, 14],  // Those walls' lengths differ.
    [2, 0, 5, 2, 0, 6, 8, 10, 12, 14],  // The seam is flipped only one way.
    [2, 0, 4, 3, 0, 6, 8, 10, 12, 14],  // A wall is flipped onto itself.
    [1, 0, 4, 4, 0, 6, 8, 10, 12, 14],  // Two walls lead to one.
    [1, 0, 8, 2, 4, 6, 0, 10, 12, 14],  // A square has no fifth wall.
  )

  expect design_for(forged(digits)) is none
}

test "any text can be tried as a code" (text: Text, letters: [Symbol; 12]) {
  for code in [text, letters.map(symbol => "{Char(alphabet[symbol])}").join("")] {
    expect (design_for(code).map(made => code_for(made)) else code) == code
  }
}

test "flipping one seam changes most of the code" {
  (one, other) = (code_for(design(1, [plain(0, 2)])), code_for(design(1, [flipped(0, 2)])))
  expect List.filled_by(code_size, at => one[at] != other[at]).count(differs => differs) >= 9
}
