test "a name may be in any script" {
  expect Name.of(each("web-01.dc/2", "büro", "cafe\u{301}", "сервер", "数据库")) is not none
}

test "no name has a space, a control character or one that isn't drawn" {
  property = each("White_Space", "Cc", "Cf", "Default_Ignorable_Code_Point")
  ranges = unicode.property_ranges(property) else panic("Unicode has this property")
  for range in ranges.chunks(2) {
    for code in range[0]..=range[1] {
      c = Char.of(u32(code)) else panic("none of these is a surrogate")
      expect ["{c}web", "w{c}eb", "web{c}"].all(name => Name.of(name) is none)
    }
  }
}

// Unicode has no property for characters that are drawn blank, so those that are known are listed.
test "of all of Unicode, just the characters that are known to be unseen are refused" {
  var unseen = Set.of([0x2800, 0xfffc, 0x16fe4, 0x1d159])
  for property in ["C", "Z", "Default_Ignorable_Code_Point"] {
    ranges = unicode.property_ranges(property) else panic("Unicode has this property")
    for range in ranges.chunks(2) {
      for code in range[0]..=range[1] { unseen.add(code) }
    }
  }

  var misjudged = List<Text>()
  for code in 0..=0x10ffff {
    c = Char.of(u32(code)) else continue
    if (Name.of("web{c}") is none) != unseen.has(code) { misjudged.push(code.hex(4)) }
  }

  expect misjudged == []
}
