test "case and spacing don't matter" {
  expect parse(each("WAIT 5", "wait 5", " Wait \t5 ")) == :command(:wait(5))
}

test "a line that starts with no verb is unknown" {
  expect parse(each("", "  ", "EAT pears", "é")) fails :unknown
  expect parse([0xff]) fails :unknown
}

test "a wait is from a minute to a day" {
  expect parse("WAIT 1") == :command(:wait(1))
  expect parse("WAIT 1440") == :command(:wait(1_440))
  arguments = each("", "0", "-1", "1441", "1.5", "soon", "1 2", "99999999999999999999")
  expect parse("WAIT {arguments}") fails :usage(:wait)
}

test "stock has a weight and a temperature, each in its range" {
  expect parse("STOCK 1 33") == :command(:stock(1, 33))
  expect parse("STOCK 2000 165") == :command(:stock(2_000, 165))
  expect parse("STOCK {each("", "5", "0 70", "2001 70", "5 32", "5 166")}") fails :usage(:stock)
}

test "a trend has a period's length and a number of rows, each in its range" {
  expect parse("TREND 1 1") == :query(:trend(1, 1))
  expect parse("TREND 1440 500") == :query(:trend(1_440, 500))
  arguments = each("", "60", "0 5", "1441 5", "60 0", "60 501", "60 5 1", "x 5")
  expect parse("TREND {arguments}") fails :usage(:trend)
}

test "EVENTS takes nothing, or a whole number of any size" {
  expect parse("EVENTS") == :query(:latest_events)
  expect parse("EVENTS 0") == :query(:events_after(0))
  expect parse("EVENTS {each("", "+")}99999999999999999999")
    == :query(:events_after(Int.max_value()))
  arguments = each("-1", "x", "+", "1.5", "1 2", "-99999999999999999999", "99999999999999999999x")
  expect parse("EVENTS {arguments}") fails :usage(:events)
}

test "FANS takes nothing, ON or AUTO" {
  expect parse("FANS") == :query(:fans)
  expect parse("FANS ON") == :command(:set_fans(:on))
  expect parse("fans auto") == :command(:set_fans(:auto))
  expect parse("FANS {each("OFF", "ON 5", "AUTO ON", "1")}") fails :usage(:fans)
}

test "no line makes the parser panic" (line: List<u8>) {
  _ = parse(line) catch _ { return }
}
