fn parse(feed: [u8]) -> List<Outcome> {
  var parser = Parser.new()
  feed.split('\n').filter_map(line => parser.add(line))
}

test "a reading has free outlets and cords" {
  expect parse("A1 2.5 web\n\n\tA2  0.000 \r\nA3 0 db\nA4 1000 big\nend\nend\n") == [
    :complete(Map.of_pairs([
      ("A1", Usage.powers("web", 2.5)),
      ("A2", Usage.free),
      ("A3", Usage.powers("db", 0)),
      ("A4", Usage.powers("big", 1000)),
    ])),
    :complete(Map()),
  ]
}

expect parse("A1\nend") == [:spoiled(1, :wrong_words)]
expect parse("A1 1 web 2\nend") == [:spoiled(1, :wrong_words)]
expect parse("A1 0.001\nend") == [:spoiled(1, :no_server)]
expect parse("A1 0\nA1 0\nend") == [:spoiled(2, :repeated_outlet)]
expect parse(concat(["A1 1 ", [0xff], "\nend"])) == [:spoiled(1, :not_utf8)]
expect parse("A1 1 web\nA1 1 Web\nend") == [:spoiled(2, :repeated_outlet)]

test "a current has to be exact and in range" {
  current = each("-0.001", "1000.001", "0.0001", "NaN", "3A", "1,5", "99999999999999999999")
  expect parse("A1 {current} web\nend") == [:spoiled(1, :bad_current)]
}

test "the first mistake spoils its own reading, and not the next" {
  expect parse("A1 0\nA2 x\nA3\nA4 0\nend\nA1 0\nend")
    == [:spoiled(2, :bad_current), :complete(Map.of_pairs([("A1", Usage.free)]))]
}

// Names are the same server if they have the same number.
table Spelling | word: Str       | server: Int {
  lower        | "büro-k"        | 1
  title        | "Büro-k"        | 1
  upper        | "BüRO-K"        | 1
  big_umlaut   | "bÜro-k"        | 2
  kelvin_sign  | "büro-\u{212a}" | 3
}

test "a reading is spoiled by the first line that respells a server" (feed: List<List<Spelling>>) {
  var parser = Parser.new(), line_number = 0
  for servers in feed {
    var respelled: Int? = none
    for at, this in servers {
      _ = parser.add("A{at} {at % 2} {this.word}")
      line_number += 1
      if respelled is none
          and servers[..at].any(that => that.server == this.server and that != this) {
        respelled = line_number
      }
    }

    outcome = parser.add("end")
    line_number += 1
    match respelled {
      some(line) => expect outcome == :spoiled(line, :other_capitals)
      none => expect outcome is some(:complete(reading)) and reading.size == servers.size
    }
  }
}

test "a reading isn't over until its end line" {
  var parser = Parser.new()
  expect parser.add(" ") is none and not parser.is_mid_reading()
  expect parser.add("A1 0") is none and parser.is_mid_reading()
  expect parser.add("end") is not none and not parser.is_mid_reading()
}

test "any bytes are survived" (noise: List<u8>) {
  expect parse(concat([noise, "\nend\nA1 0\nend"])).last()
    == :complete(Map.of_pairs([("A1", Usage.free)]))
}
