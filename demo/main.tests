import system { FakeLog, FakeStdout }

test "the demo explains Lisbon, and lifts it" {
  var stdout = FakeStdout.new()
  code = with Console = edit stdout, Log = FakeLog.new() { main() }
  expect code == 0
  expect stdout.out.utf8_lossy().trim_end() == """
    1. Madrid (5020)
    2. Zurich (4690)
    3. Lisbon (4600)
    4. Berlin (4430)
    5. Naples (3560)

    Lisbon is number 3, with a score of 4600 (jobs +2480, sun +1320, safety +1900, cost -1100)
      Madrid is ahead by 420 (jobs +320, sun +30, safety +50, cost +20), and leads on every criterion
      Zurich is ahead by 90 (jobs +1240, sun -690, safety +400, cost -860)

    How safe is first place?
      jobs: Madrid wins if the weight is at least 0 and at most 1250/23
      sun: Madrid wins if the weight is at least 65/8
      safety: Madrid wins if the weight is at least 0 and at most 340/7
      cost: Madrid wins if the weight is at least 25/2 and at most 870/7

    As the weight of jobs varies:
      Zurich passes Lisbon at 1150/31
      Berlin passes Lisbon at 525/11
      Lisbon is number 2 if the weight is at least 0 and at most 1150/31
      Lisbon is number 3 if the weight is above 1150/31 and below 525/11
      Lisbon is number 4 if the weight is at least 525/11

    To lift Lisbon into the top two:
      raise the weight of sun from 15 to 17, to be number 2
      lower the weight of jobs from 40 to 37, to be number 2
      raise the weight of cost from 20 to 23, to be number 2
      raise Lisbon's jobs from 62 to 65, to be number 2
      raise Lisbon's safety from 76 to 80, to be number 2
      lower Lisbon's cost from 55 to 50, to be number 2
      the weight of safety: locked
      Lisbon's sun: locked

    After the smallest change, Lisbon is number 2.
    """
}
