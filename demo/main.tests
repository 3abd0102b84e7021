import system { FakeLog, FakeStdout }

test "the demo tells its story" {
  var stdout = FakeStdout.new()
  with Console = edit stdout, Log = FakeLog.new() { _ = main() }
  expect stdout.out.utf8_lossy() == """
    Peeling order: Jo Gus Hal Ivy Fay Eve Ada Bo Cy Di
      1-core of 10: Jo
        2-core of 9: Eve Fay Gus Hal Ivy
          3-core of 4: Ada Bo Cy Di
    Gus meets Hal, which raises Eve Fay Gus Hal
      1-core of 10: Jo
        2-core of 9: Ivy
          3-core of 4: Eve Fay Gus Hal
          3-core of 4: Ada Bo Cy Di
    Di falls out with Ivy, which lowers Ivy
      1-core of 6: Ivy Jo
        3-core of 4: Eve Fay Gus Hal
      3-core of 4: Ada Bo Cy Di
    Ada-Bo is in the 4-truss
    Ivy-Eve is in the 2-truss

    """
}
