test "case and spacing don't matter" {
  expect parse(each("WAIT 5", "wait 5", " Wait \t5 ")) == :command(:wait(5))
}

test "a line that starts with no verb is unknown" {
  expect parse(each("", "  ", "EAT pears", "é")) fails :unknown
  expect parse([0xff]) fails :unknown
}

test "a wait is from a minute to a day" {
  expect parse("WAIT 1") == :command(:wait(1))
  expect parse("WAIT 1440") == :command(:wait(1_440))
  arguments = each("", "0", "-1", "1441", "1.5", "soon", "1 2", "99999999999999999999")
  expect parse("WAIT {arguments}") fails :usage(:wait)
}

test "no line makes the parser panic" (line: List<u8>) {
  _ = parse(line) catch _ { return }
}
