test "a plan gives each of its stages a factor, and keeps its text" {
  parsed = parse("6=2.50,1=4", 6)
  expect parsed.typed == "6=2.50,1=4"
  expect parsed.speeds.by_stage
    == Map.of_pairs([(5, Speed.times(2_500_000_000)), (0, Speed.times(4_000_000_000))])
}

expect parse_factor(each("1", "1.0", "01", "1.0000000000000000000001")) == unchanged
expect parse_factor(each("1000", "1000.000000000000")) == 1000 * unchanged
expect parse_factor("1.3333333333333333333333") == 1_333_333_333
expect parse_factor("999.05") == 999_050_000_000

test "a factor is a decimal number from 1 to 1000" {
  factor = each(
    "0",
    "0.9999999999999",
    "1000.0000000000001",
    "1001",
    "99999999999999999999",
    "-2",
    "+2",
    "",
    "2.",
    ".5",
    "1.2.3",
    "1e2",
    "inf",
    "nan",
    "2x",
    " 2",
    "2 ",
    "2=2",
    "1.0000000000x",
    "1.é",
  )

  expect parse("1={factor}", 2) fails Mistake.bad_factor
}

expect parse(
  each("", "1", "=2", "1=2,", ",1=2", "1=2,5", "a=2", "-1=2", "1=2, 2=2"),
  2,
) fails Mistake.malformed

expect parse(each("0=2", "3=2", "1=2,3=2"), 2) fails Mistake.no_such_stage
expect parse(each("1=2,1=2", "1=2,2=3,01=4"), 2) fails Mistake.repeated

test "a factor is read exactly" (factor: Factor) {
  expect parse_factor("{factor / unchanged}.{(factor % unchanged).zero_pad(9)}") == factor
}
