expect parse("  ISSUE  Ana-2\tcrossbench ") == :command(:issue("ana-2", :crossbench))

test "a line that doesn't begin with a command is unknown" {
  expect parse(each("", "GET / HTTP/1.1", "statuses")) fails :unknown_command
}

test "a command's arguments are checked" {
  line = each(
    "status now",
    "insert ana 1",
    "chair",
    "chair up",
    "next 1",
    "call",
    "call ana bo",
    "call -",
    "call abcdefghijklmnopqrstuvwxyz0123456",
    "extend ana 0",
    "extend ana 86401",
    "extend ana 72057594037927936",
    "timing",
    "timing 5",
    "timing 5 1",
    "timing 5 1 1 1",
    "timing on",
    "timing off 1",
    "timing 0 0 0",
    "timing 86401 0 0",
    "timing 5 6 0",
    "timing 5 0 6",
    "timing 5 -1 0",
    "timing 1.5 0 0",
    "timing 5 0 72057594037927936",
    "grace 1",
    "grace 1 0",
    "grace 1 86401",
    "grace ana 5",
    "grace 1 5 5",
    "interject",
    "accept 1 bo",
    "decline 1 2 3",
    "since",
    "since -1",
    "remove",
    "remove -1",
    "remove 99999999999999999999",
    "issue ana",
    "issue ana lords",
    "issue ana government twice",
    "issue - government",
    "issue a=b government",
    "issue zoë government",
    "issue abcdefghijklmnopqrstuvwxyz0123456 government",
  )
  expect parse(line) fails :bad_arguments
}

test "no line makes the parser panic" (line: List<u8>) {
  _ = parse(line) catch _ { return }
}
