import system { FakeLog, FakeStdout }

test "the demo shows a handover, a fallback and a refusal" {
  var stdout = FakeStdout.new()
  code = with Console = edit stdout, Log = FakeLog.new() { main() }
  expect code == 0
  expect stdout.out.utf8_lossy().lines() == [
    "Policy 1, round robin, runs a ledger export (task 1) and 99 payment workers",
    "  at 200ms, 4 tasks are running and 96 are waiting",
    "Policy 2, strict priority, always puts payments first",
    "  by 206ms, every waiting task had been handed over",
    "  fallback: at 303ms, task 1 had waited 151ms, so the built-in policy took over from policy 2",
    "  at 400ms, 4 tasks are running and 96 are waiting",
    "Policy 3, our own, overlooks that task 101 was canceled",
    "  refused: at 400ms, policy 3 chose ticket 801, which isn't good for task 101",
    "  by 406ms, every waiting task had been handed over",
    "  at 600ms, 4 tasks are running and 96 are waiting",
  ]
}
