import system { FakeDisk, FakeLog, FakeStdout }

with Fs, Disk, FileInfo, FileControl = FakeDisk.new()

test "the demo draws the song that it wrote" {
  var stdout = FakeStdout.new()
  code = with Console = edit stdout, Log = FakeLog.new() { main() }
  expect code == 0 and Fs.files.size == 3

  printed = stdout.out.utf8_lossy()
  expect printed.starts_with("drift: ticks 0 to 3360\n")
  expect printed.ends_with("""
    outro: ticks 4128 to 4704
      kick   X...X...X...X...X...X...
      hi-hat .x.X.xx.x.X.xx.x.X.xx.x.


    """)
}
