import system { FakeStdout }

test "the deepest boat that fits the river is lost only at the tightest budget" {
  var stdout = FakeStdout.new()
  code = with Console = edit stdout { main() }
  expect code == 0
  reports = stdout.out.utf8_lossy().lines().filter(line => line.starts_with("Lost")).join("\n")
  expect reports == """
    Lost to compression: nobody. Too deep for the river: Titan.
    Lost to compression: nobody. Too deep for the river: Titan.
    Lost to compression: nobody. Too deep for the river: Titan.
    Lost to compression: Ox. Too deep for the river: Titan.
    """
}
