fn scored(cause: Cause, score: Int) -> Finding { Finding { cause, score, seen_at: 0, reason: "" } }

expect ranked([]).is_empty()

test "higher scores come first, a tie goes to the earlier cause, and 20 is the least that's listed" {
  findings = [
    scored(:torn_gasket, 20),
    scored(:iced_coil, 100),
    scored(:door_open, 19),
    scored(:warm_stock, 65),
    scored(:dead_heater, 100),
  ]
  expect ranked(findings).map(each => each.cause)
    == [:dead_heater, :iced_coil, :warm_stock, :torn_gasket]
}
