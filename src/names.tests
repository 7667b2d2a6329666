import ./helpers { invisibles, spaces }

test "no other character is ignored, or taken for a space" {
  (joined, spaced) = (key("TX1"), key("TX 1"))
  var ignored = List<Char>(), as_space = List<Char>()
  for code in 0..=0x10ffff {
    c = Char.of(u32(code)) else continue
    found = key("TX{c}1")
    if found == joined { ignored.push(c) }
    if found == spaced { as_space.push(c) }
  }

  expect ignored == invisibles
  expect as_space == spaces.sorted()
}
