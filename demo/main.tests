import system { FakeLog, FakeStdout }

test "the bands become tiles" {
  var stdout = FakeStdout.new()
  code = with Console = edit stdout, Log = FakeLog.new() { main() }
  expect code == 0
  expect stdout.out.utf8_lossy() == """
    Owners before     Owners after
    0 0 0 0 0 0 0 0   0 0 1 1 0 0 1 1
    0 0 0 0 0 0 0 0   0 0 1 1 0 0 1 1
    1 1 1 1 1 1 1 1   2 2 3 3 2 2 3 3
    1 1 1 1 1 1 1 1   2 2 3 3 2 2 3 3
    2 2 2 2 2 2 2 2   0 0 1 1 0 0 1 1
    3 3 3 3 3 3 3 3   0 0 1 1 0 0 1 1

    0 sends 1 [2, 3, 6, 7, 12, 13, 16, 17]
    1 sends 2 [20, 21, 24, 25, 30, 31, 34, 35]
    1 sends 3 [22, 23, 26, 27, 32, 33, 36, 37]
    2 sends 0 [40, 41, 44, 45]
    2 sends 1 [42, 43, 46, 47]
    3 sends 0 [50, 51, 54, 55]
    3 sends 1 [52, 53, 56, 57]

    0 now has [0, 1, 4, 5, 10, 11, 14, 15, 40, 41, 44, 45, 50, 51, 54, 55]
    1 now has [2, 3, 6, 7, 12, 13, 16, 17, 42, 43, 46, 47, 52, 53, 56, 57]
    2 now has [20, 21, 24, 25, 30, 31, 34, 35]
    3 now has [22, 23, 26, 27, 32, 33, 36, 37]

    Every third column of the odd rows:
    0 has [10, 50]
    1 has [13, 16, 53, 56]
    2 has [30]
    3 has [33, 36]

    """
}
