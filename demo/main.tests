import system { FakeLog, FakeStdout }

// Ann keeps the Saturday that she dislikes, since giving it away would make the hours less fair.
test "the demo mends the leave first, and then evens out the hours" {
  var stdout = FakeStdout.new()
  code = with Console = edit stdout, Log = FakeLog.new() { main() }
  expect code == 0
  expect stdout.out.utf8_lossy().lines() == [
    "weights [100, 1] flatten a score to 112",
    "Bob takes monday: better on leave, by total: 0 vs 1 (Ann 0 vs 1)",
    "Bob takes tuesday: better on hours, by penalties of size 44: 0 vs 1 (Ann 0 vs 1)",
    "Cat takes monday: better on hours, by penalties of size 16: 0 vs 1 (Bob 0 vs 1)",
    "Bob takes wednesday: better on hours, by penalties of size 36: 0 vs 1 (Ann 0 vs 1)",
    "Cat takes thursday: better on hours, by penalties of size 24: 0 vs 1 (Ann 0 vs 1)",
    "left, by rule:",
    "  load: leave 0, hours 52, wishes 0",
    "  dislike: leave 0, hours 0, wishes 1",
    "left, by nurse:",
    "  Bob: leave 0, hours 20, wishes 0",
    "  Ann: leave 0, hours 16, wishes 1",
    "  Cat: leave 0, hours 16, wishes 0",
  ]
}
