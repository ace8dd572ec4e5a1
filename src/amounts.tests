fn spelled(text: Str, times: Int) -> Text {
  (Amount.read(text) else panic("{text} isn't an amount")).spell(times)
}

test "a total is exact, and has no trailing zeros" {
  expect spelled("0.1 L", 3) == "0.3 L"
  expect spelled("2.5 L", 2) == "5 L"
  expect spelled("01.050 qt", 1) == "1.05 qt"
  expect spelled("50.000 ml", 2) == "100 ml"
  expect spelled("9223372036854775.807 L", 1000) == "9223372036854775807 L"
}

test "a total reads back as the sum of its fillings" (units: u32, times: u8) {
  if units == 0 or times == 0 { return }
  each_time = Thousandths.units(units)
  total = Amount.read(Amount { number: each_time, unit: "L" }.spell(times))
  expect total == Amount { number: List.filled(times, each_time).sum(), unit: "L" }
}
