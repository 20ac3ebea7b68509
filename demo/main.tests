import system { FakeLog, FakeStdout }

test "the demo prints each choice and both flips" {
  var stdout = FakeStdout.new()
  code = with Console = edit stdout, Log = FakeLog.new() { main() }
  expect code == 0
  expect stdout.out.utf8_lossy() == """
    Worth considering: ship or inspect or scrap

    With no probabilities
      worst case: scrap, with a score of -20.00
      least regret: inspect, with a score of 40.00

    With ranges
      worst expected value: inspect, with a score of 57.50
      least expected regret: inspect, with a score of 29.30

    With probabilities
      expected value: ship, with a score of 76.50
      that holds until the chance of a broken batch reaches 1/43

    As the chance of a broken batch rises from 0 to 1
      at 1/43 (about 0.023), ship gives way to inspect
      at 95/139 (about 0.683), inspect gives way to scrap

    """
}
