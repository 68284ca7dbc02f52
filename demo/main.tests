import system { FakeLog, FakeStdout }

test "the storm at sea is all delivered, and neither storm loses any rain" {
  var stdout = FakeStdout.new()
  code = with Console = edit stdout, Log = FakeLog.new() { main() }
  expect code == 0

  lines = stdout.out.utf8_lossy().lines().map(line => line.words().list().join(" "))
  expect lines.filter(line => line.starts_with("lost")) == ["lost 0", "lost 0"]
  unmapped = lines.filter(line => line.starts_with("unmapped"))
  expect unmapped[0] == "unmapped 0" and unmapped[1] != "unmapped 0"
}
