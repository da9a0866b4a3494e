import system { FakeLog, FakeStdout }

test "the demo draws its outlines, and says which wish was overruled" {
  var stdout = FakeStdout.new()
  with Console = edit stdout, Log = FakeLog.new() { main() }

  printed = stdout.out.utf8_lossy()
  expect printed.count("1  shop\n") == 7
  expect printed.contains("pool (no room, 1 hidden)\n7  └─ log (no room, 1 hidden)\n\n")
  expect printed.contains("2  ├─ web (collapsed, 2 hidden)\n")
  expect printed.contains("├─ database (repeat, see line 9)\n")
  expect printed.contains("\n 9  database\n10  └─ pool\n")
  expect printed.contains("web isn't under templates: would_cut_off\n")
  expect printed.contains("What needs clock:\n 1  clock\n 2  └─ log\n")
}
