import system { FakeLog, FakeStdout }

test "the demo draws every photo" {
  var stdout = FakeStdout.new()
  code = with Console = edit stdout, Log = FakeLog.new() { main() }
  svg = stdout.out.utf8_lossy()
  expect code == 0 and svg.count("<rect") == photos.size
  expect photos.all(photo => svg.contains(">{photo.title}<"))
}
