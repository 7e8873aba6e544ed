test "any run reads back as it was written" (run: Run) {
  line = "RUN {run.machine} {run.benchmark} {run.revision} {run.id} {run.nanos}"
  expect parse(line) == :record(run)
}

test "a number that's malformed or out of range is refused" {
  revision = each("-1", "+1", "r7", "1000000000001", "99999999999999999999")
  expect parse("RUN ada parse {revision} a 5") fails :revision

  nanos = each("0", "-5", "1.5", "nan", "1000000000000001")
  expect parse("RUN ada parse 7 a {nanos}") fails :timing
}

expect parse("RUN ada {"x".repeat(201)} 7 a 5") fails :name
expect parse("RUN adä parse 7 a 5") fails :name
expect parse("RUN ada parse 7 5") fails :arguments
expect parse("") fails :unknown

test "any SKIP or UNSKIP reads back as it was written" (mark: Mark) {
  arguments = "{mark.scope.machine} {mark.span} {mark.scope.benchmark else ""}"
  expect parse("SKIP {arguments}") == :skip(mark)
  expect parse("UNSKIP {arguments}") == :unskip(mark)
}

test "a span that's malformed, out of range or backward is refused" {
  span = each(
    "9..8",
    "5..",
    "..5",
    "..",
    "1...2",
    "1..2..3",
    "1.2",
    "-1..2",
    "1..+2",
    "0..1000000000001",
  )
  expect parse("{each("SKIP", "UNSKIP")} m {span} {each("", "parse")}") fails :revision
  expect parse("{each("SLOWDOWNS", "SPEEDUPS")} {each("", "ada")} IN {span}") fails :revision
}

expect parse("SKIP m 7") == parse("SKIP m 7..7")
expect parse("SKIP adä 9..8") fails :name
expect parse("SKIP m 9..8 adä") fails :revision
expect parse("UNSKIP m 7 {"x".repeat(201)}") fails :name
expect parse("UNSKIP m 1 parse x") fails :arguments
expect parse("SKIPS") fails :arguments
expect parse("SKIPS m parse") fails :arguments

test "any listing of steps reads back as it was written" (machine: Name?, span: Span) {
  (command, direction) = each(("SLOWDOWNS", Direction.slower), ("SPEEDUPS", Direction.faster))
  line = "{command} {machine else ""}"
  expect parse(line) == :query(:steps(direction, machine, all_revisions))
  expect parse("{line} IN {span}") == :query(:steps(direction, machine, span))
}

test "IN is still a machine's name" {
  expect parse("SLOWDOWNS IN") == :query(:steps(:slower, "IN", all_revisions))
  expect parse("SLOWDOWNS IN IN 7") == :query(:steps(:slower, "IN", Span { first: 7, last: 7 }))
  expect parse("SLOWDOWNS IN IN") fails :revision
}

test "a span has to follow IN, and end a listing of steps" {
  arguments =
    each("ada 1..9", "ada in 1..9", "in 1..9", "ada IN", "IN 1..9 ada", "ada IN 1 9", "adä in 9..1")
  expect parse("{each("SLOWDOWNS", "SPEEDUPS")} {arguments}") fails :arguments
}

expect parse("NEXT ada IN 1..9") fails :arguments
expect parse("SLOWDOWNS adä IN 9..1") fails :name
