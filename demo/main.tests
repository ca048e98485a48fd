import system { FakeLog, FakeStdout }

test "the demo explains its plan" {
  var stdout = FakeStdout.new()
  code = with Console = edit stdout, Log = FakeLog.new() { main() }
  expect code == 0
  expect stdout.out.utf8_lossy() == """
    Run Aster-Eider, Aster-Bram, Bram-Corrie, Corrie-Eider, Corrie-Dunlin, Bram-Dunlin.
    Drop Aster-Corrie: Aster > Bram > Corrie takes 45 minutes instead of 35.
    Drop Aster-Dunlin: Aster > Bram > Dunlin takes 52 minutes instead of 50.
    Drop Bram-Eider: Bram > Corrie > Eider takes 53 minutes instead of 50.
    Drop Dunlin-Eider: Dunlin > Corrie > Eider takes 58 minutes instead of 45.
    With this plan, at worst, Dunlin-Eider grows from 45 to 58 minutes.
    With only Aster's links, at worst, Corrie-Eider grows from 28 to 90 minutes.
    With only the shortest three, Aster-Dunlin can't be traveled at all.

    """
}
