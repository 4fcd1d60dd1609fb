import system { FakeLog, FakeStdout }

test "the demo shows a handover, a fallback and a refusal" {
  var stdout = FakeStdout.new()
  code = with Console = edit stdout, Log = FakeLog.new() { main() }
  expect code == 0
  expect stdout.out.utf8_lossy().lines() == [
    "Policy 1, round robin, runs a ledger export (task 1) and 99 payment workers",
    "  at 200ms, 4 tasks are running and 96 are waiting",
    "Policy 2, strict priority, always puts payments first",
    "  by 206ms, every waiting task had been handed over",
    "  fallback: at 303ms, task 1 had waited 151ms, so the built-in policy took over from policy 2",
    "  at 400ms, 4 tasks are running and 96 are waiting",
    "Policy 3, our own, overlooks that task 101 was canceled",
    "  refused: at 400ms, policy 3 chose ticket 801, which isn't good for task 101",
    "  by 406ms, every waiting task had been handed over",
    "  at 600ms, 4 tasks are running and 96 are waiting",
    "",
    "Term 1: the built-in policy, from 0s to 0s",
    "  core time: 0s busy, 0s wasted, 0s spare",
    "  preemptions: 0, refusals: 0",
    "  inherited: no waits",
    "  urgent: no waits",
    "  ordinary: no waits",
    "  abandoned: 0, still waiting: 0",
    "",
    "Term 2: policy 1, from 0s to 200ms",
    "  core time: 800ms busy, 0s wasted, 0s spare",
    "  preemptions: 396, refusals: 0",
    "  inherited: no waits",
    "  urgent: 396 waits, mean 42.06ms, median 48ms, 99th percentile 48ms, longest 48ms (task 97)",
    "  ordinary: 4 waits, mean 36ms, median 48ms, 99th percentile 48ms, longest 48ms (task 1)",
    "  abandoned: 0, still waiting: 96, longest 48ms (task 1)",
    "",
    "Term 3: policy 2, from 200ms to 303ms, when task 1 starved",
    "  core time: 412ms busy, 0s wasted, 0s spare",
    "  preemptions: 208, refusals: 0",
    "  inherited: 95 waits, mean 47.515ms, median 48ms, 99th percentile 48ms, longest 48ms (task 2)",
    "  urgent: 113 waits, mean 47.486ms, median 48ms, 99th percentile 48ms, longest 48ms (task 98)",
    "  ordinary: no waits",
    "  abandoned: 0, still waiting: 96, longest 151ms (task 1)",
    "",
    "Term 4: the built-in policy, from 303ms to 400ms",
    "  core time: 388ms busy, 0s wasted, 0s spare",
    "  preemptions: 96, refusals: 0",
    "  inherited: 96 waits, mean 74.083ms, median 81.919ms, 99th percentile 154ms, longest 154ms (task 1)",
    "  urgent: no waits",
    "  ordinary: no waits",
    "  abandoned: 0, still waiting: 96, longest 94ms (task 8)",
    "",
    "Term 5: policy 3, since 400ms",
    "  core time: 800ms busy, 0s wasted, 0s spare",
    "  preemptions: 400, refusals: 1 for a stale ticket",
    "  inherited: 96 waits, mean 73.937ms, median 81.919ms, 99th percentile 96ms, longest 96ms (task 11)",
    "  urgent: 300 waits, mean 47.086ms, median 48ms, 99th percentile 48ms, longest 48ms (task 14)",
    "  ordinary: 4 waits, mean 46ms, median 48ms, 99th percentile 48ms, longest 48ms (task 1)",
    "  abandoned: 1, still waiting: 96, longest 48ms (task 95)",
  ]
}
