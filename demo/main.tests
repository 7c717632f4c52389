import system { FakeLog, FakeStdout }

test "the picture that was refused fits once a buffer is freed" {
  var stdout = FakeStdout.new()
  code = with Console = edit stdout, Log = FakeLog.new() { main() }
  expect code == 0

  output = stdout.out.utf8_lossy()
  expect output.contains(
    "is refused with no room: either a new block fits nowhere, or a resized one"
  )
  expect output.lines().filter(line => line.starts_with("|")) == [
    "|bbbbbbbb|b.......|........|........|..PPPPPP|PPPPPPPP|PPPPPPPP|PPPPPPPP|",
    "|bbbbbbbb|bsss....|TTTTTTTT|TTTTTTTT|..PPPPPP|PPPPPPPP|PPPPPPPP|PPPPPPPP|",
    "|bbbbbb..|.sssPPPP|TTTTTTTT|TTTTTTTT|..PPPPPP|PPPPPPPP|PPPPPPPP|PPPPPPPP|",
  ]
}
