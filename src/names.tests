import ./helpers { invisibles, spaces }

test "no other character is ignored, or taken for a space" {
  (joined, spaced) = (key("TX1"), key("TX 1"))
  var ignored = List<Char>(), as_space = List<Char>()
  for code in 0..=0x10ffff {
    c = Char.of(u32(code)) else continue
    found = key("TX{c}1")
    if found == joined { ignored.push(c) }
    if found == spaced { as_space.push(c) }
  }

  expect ignored == invisibles
  expect as_space == spaces.sorted()
}

// The last two are accents with no letter, and U+0345 becomes one when its case is folded.
const marks: Str = " \"'\u{3003}”\u{2033}-—−_?…✓\u{0}\u{200c}\u{301}\u{345}"

expect not has_letter_or_digit("")

test "marks have no letter or digit, and don't hide one" {
  (before, after) = (each(marks.char_list()), each(marks.char_list()))
  expect not has_letter_or_digit("{before}{after}")
  for c in "aZ07éЖωאبक東あ한٣७７".chars { expect has_letter_or_digit("{before}{c}{after}") }
}
