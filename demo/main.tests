import system { FakeLog, FakeStdout }

test "the demo finds three kinds of shopper, and the two who stand out" {
  var stdout = FakeStdout.new()
  code = with Console = edit stdout, Log = FakeLog.new() { main() }
  expect code == 0
  printed = stdout.out.utf8_lossy()
  expect printed.contains("\nGus   .....  .#...  ####\n")
  expect printed.ends_with("""
    Ada, Dev, Finn, Ivo, Lena, Omar buy butter, eggs, flour, sugar, yeast (97% full)
    Ben, Edie, Hana, Kit, Nia buy map, rope, stove, tent, torch (100% full)
    Cleo, Gus, Jo, Max, Pia buy compost, gloves, seeds, trowel (100% full)

    Finn didn't buy yeast (4.9 bits of surprise)
    Gus bought rope (4.6 bits of surprise)

    The groups take the table from 216 bits to 125.

    """)
}
