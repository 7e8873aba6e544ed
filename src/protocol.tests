test "any run reads back as it was written" (run: Run) {
  line = "RUN {run.machine} {run.benchmark} {run.revision} {run.id} {run.nanos}"
  expect parse(line) == :record(run)
}

test "a number that's malformed or out of range is refused" {
  revision = each("-1", "+1", "r7", "1000000000001", "99999999999999999999")
  expect parse("RUN ada parse {revision} a 5") fails :revision

  nanos = each("0", "-5", "1.5", "nan", "1000000000000001")
  expect parse("RUN ada parse 7 a {nanos}") fails :timing
}

expect parse("RUN ada {"x".repeat(201)} 7 a 5") fails :name
expect parse("RUN adä parse 7 a 5") fails :name
expect parse("RUN ada parse 7 5") fails :arguments
expect parse("") fails :unknown
