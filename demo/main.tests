import system { FakeLog, FakeStdout }

test "dragging a slider reruns only the steps from it on, and letting go skips the blur" {
  var stdout = FakeStdout.new()
  code = with Console = edit stdout, Log = FakeLog.new() { main() }
  expect code == 0

  printed = stdout.out.utf8_lossy()
  expect printed.contains("Drag step 3 to 20\n  preview ran brighten(20), contrast(120)\n")
  expect printed.contains("Let go\n  full ran invert, brighten(15), contrast(120)\n")
  expect printed.contains("\n   .-+#%#+-.         .-+#%#+-.\n")
}
