import system { FakeLog, FakeStdout }

// The glider moves one cell down and right in four generations, and is home again after 28. 10^18
// leaves 8 when it's divided by 28, and 10^100 leaves 4.
test "the demo prints the generators' periods, and where the glider gets to" {
  var stdout = FakeStdout.new()
  code = with Console = edit stdout, Log = FakeLog.new() { main() }
  expect code == 0
  expect stdout.out.utf8_lossy() == """
    Middle square from 6239: lead-in 107, period 4
    16-bit xorshift: lead-in 0, period 65535
    16-bit xorshift, in a hurry: gave up at max_steps = 1000, though there may still be a loop
    Glider: lead-in 0, period 28

    Generation 10^18:
    . . . . . . .
    . . . . . . .
    . . . # . . .
    . . . . # . .
    . . # # # . .
    . . . . . . .
    . . . . . . .

    Generation 10^100:
    . . . . . . .
    . . # . . . .
    . . . # . . .
    . # # # . . .
    . . . . . . .
    . . . . . . .
    . . . . . . .

    """
}
