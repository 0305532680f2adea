test "a name may be in any script" {
  expect Name.of(each("web-01.dc/2", "büro", "cafe\u{301}", "сервер", "数据库")) is not none
}

test "no name has a space, a control character or one that isn't drawn" {
  property = each("White_Space", "Cc", "Cf", "Default_Ignorable_Code_Point")
  ranges = unicode.property_ranges(property) else panic("Unicode has this property")
  for range in ranges.chunks(2) {
    for code in range[0]..=range[1] {
      c = Char.of(u32(code)) else panic("none of these is a surrogate")
      expect ["{c}web", "w{c}eb", "web{c}"].all(name => Name.of(name) is none)
    }
  }
}
