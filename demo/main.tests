import system { FakeLog, FakeStdout }

test "the touch-up paint matches in the shop, and not at home" {
  var stdout = FakeStdout.new()
  code = with Console = edit stdout, Log = FakeLog.new() { main() }
  expect code == 0
  expect stdout.out.utf8_lossy() == """
    Responses of the long, medium and short cones in the shop:
      wall      23.5  18.7  8.1
      touch-up  23.5  18.7  8.2
    The paints drift apart under 3 of 5 other lights:
      daylight                   4.24%
      behind thick bronze glass  4.44%
      a tungsten bulb            4.50%

    """
}
