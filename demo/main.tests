import system { FakeLog, FakeStdout }

test "the plan leaves out what's busy or down" {
  var stdout = FakeStdout.new()
  code = with Console = edit stdout, Log = FakeLog.new() { main() }
  expect code == 0
  expect stdout.out.utf8_lossy().lines() == [
    "down: rack[1-2]-node[05-06]",
    "to reboot: login2,rack[1-2]-node[01-04,07-32],rack[3-4]-node07",
    "that's 63 of 130 machines",
    "start with login2",
    "take care with rack3-node07, whose rack is in use",
    "take care with rack4-node07, whose rack is in use",
    "reboot login2,rack[1-2]-node[01-04,07-14],rack[3-4]-node07",
    "  through login2-bmc,rack[1-2]-node[01-04,07-14]-bmc,rack[3-4]-node07-bmc",
    "reboot rack[1-2]-node[15-26]",
    "  through rack[1-2]-node[15-26]-bmc",
    "reboot rack[1-2]-node[27-32]",
    "  through rack[1-2]-node[27-32]-bmc",
  ]
}
