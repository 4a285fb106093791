test "a report's runs are expanded" {
  expect parse("REPORT 12 0 70x2 100") == :report(Report { first: 12, qualities: [0, 70, 70, 100] })
  expect parse("REPORT  now 5") == :report(Report { first: none, qualities: [5] })
}

test "a report with a number out of range is refused" {
  runs =
    each("", "101", "-1", "x3", "5x", "5x0", "5x2x2", "5x601", "5x600 5", "5x9223372036854775807")
  expect parse("REPORT 1 {runs}") fails Rejection.bad
}

test "a report needs a frame" {
  expect parse(
    "REPORT {each("-1", "soon", "9223372036854775807", "9".repeat(30))} 50"
  ) fails Rejection.bad
}

test "no line makes the parser panic" (line: List<u8>) {
  _ = parse_sign_in(line)
  _ = parse(line) catch _ {}
  _ = parse(concat(["REPORT now ", line])) catch _ {}
}
