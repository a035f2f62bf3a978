import system { FakeLog, FakeStdout }

test "the demo clamps the bracket, grips it once there's enough friction, and makes it bear a cut" {
  var stdout = FakeStdout.new()
  code = with Console = edit stdout, Log = FakeLog.new() { main() }
  expect code == 0
  expect stdout.out.utf8_lossy() == """
    Three locating pins: it can slide along (1, 0)
    With 2 clamps: held
      the contact at (10, 0) pushes with (0, 1/2)
      the contact at (50, 0) pushes with (0, 1/2)
      the contact at (0, 30) pushes with (1, 0)
      the contact at (60, 5) pushes with (-1, 0)
      the contact at (5, 40) pushes with (0, -1)
    Two fingers with friction 1/5: it can turn clockwise about (159/4, 85/4)
    Two fingers with friction 13/50: it's loose, and may turn clockwise about (201/5, 20)
    Two fingers with friction 3/10: held
      the contact at (35, 0) pushes with (1/4, 1)
      the contact at (40, 20) pushes with (-1/4, -1)
    A pin in the crook: refused, since contact 0 is exactly on a corner
    Seated on the locators: borne, with usage 9/20
      the contact at (10, 0) pushes with (0, 35)
      the contact at (50, 0) pushes with (0, 45)
      the contact at (0, 30) pushes with (20, 0)
    Cut on the locators: it gives way, and will slide along (1, 0)
    Cut with 3 more pins: borne, with usage 23/30
      the contact at (10, 0) pushes with (0, 230/3)
      the contact at (50, 0) pushes with (0, 230/3)
      the contact at (0, 30) pushes with (2, 0)
      the contact at (15, 0) pushes with (0, 230/3)
      the contact at (60, 5) pushes with (-42, 0)
      the contact at (5, 40) pushes with (0, 0)

    """
}
