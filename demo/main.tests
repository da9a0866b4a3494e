import system { FakeLog, FakeStdout }

test "the demo draws its outlines, and says which wish was overruled" {
  var stdout = FakeStdout.new()
  with Console = edit stdout, Log = FakeLog.new() { main() }

  printed = stdout.out.utf8_lossy()
  expect printed.count("1  shop\n") == 4
  expect printed.contains("web isn't under templates: would_cut_off\n")
  expect printed.contains("What needs clock:\n 1  clock\n 2  └─ log\n")
}
