import system { FakeLog, FakeStdout }

test "the demo finds the low mood, and two holds that lift it" {
  var stdout = FakeStdout.new()
  code = with Console = edit stdout, Log = FakeLog.new() { main() }
  expect code == 0
  expect stdout.out.utf8_lossy() == """
    Explored every starting state (64). The order of updates decides the outcome for 23 of them.
    - exactly 32 starts: steady with stress, worry, insomnia, fatigue, sadness on
    - exactly 8 starts: steady with exercise on
    - exactly 1 start: steady with worry, insomnia, fatigue, sadness on

    One way into the first of those:
      stress exercise
      stress worry exercise
      stress worry insomnia exercise
      stress worry insomnia fatigue exercise
      stress worry insomnia fatigue
      stress worry insomnia fatigue sadness

    Once the stress is over:
    Holding insomnia off: changed
    - lost: steady with worry, insomnia, fatigue, sadness on
    Holding exercise on: changed
    - lost: steady with worry, insomnia, fatigue, sadness on
    Holding worry on: changed
    - lost: steady with exercise on

    """
}
