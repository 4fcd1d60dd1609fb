#!/bin/sh
# Checks that no call does more work with 60,000 tasks waiting than with 1,024, and that a tick's
# work keeps in step with the number of cores. Stet counts the work, so a busy machine doesn't
# change the result.
set -e
mkdir -p tmp

# Takes a name, code that makes a small kernel and a large one, the call, which has to give true,
# and how many times as much work the large one may take.
compare() {
  stet eval tests/pauses.tests --cost > tmp/pauses.txt <<END
import scheduling/policies { RoundRobin, StrictPriority }
import ./helpers { built_in }
$2; true
  $3
END

  # The four costs are those of the two kernels before the call, and then after it.
  awk -v name="$1" -v factor="$4" '
    / true \(all 2 cases\)$/ { passed++ }
    $1 == "cost" { work[++count] = $4 }
    END {
      small = work[3] - work[1]
      large = work[4] - work[2]
      print name ": " small " units of work in a small kernel, and " large " in a large one"
      exit !(passed == 2 && count == 4 && 0 < large && large <= factor * small)
    }' tmp/pauses.txt || { cat tmp/pauses.txt; exit 1; }
}

# Takes a name, what to do first, the call, and perhaps a number of cores.
check() {
  compare "$1" "var (kernel, policy, task) = crowded(each(1024, 60000), ${4:-4}); $2" "$3" 1
}

swap='policy = kernel.install(Minimal {})'
restore='_ = kernel.install_built_in()'
block='kernel.block(task, edit policy)'
change='kernel.set_priority(task, edit policy, 9); kernel.task(task)?.priority == 9'
tick='kernel.tick(1ms, edit policy) is none'
fall_back='kernel.tick(2s, edit policy)?.replaced == policy.id'

check 'install round robin' "$tick" 'kernel.install(RoundRobin(1ms)).id == 2'
check 'install strict priority' "$tick" 'kernel.install(StrictPriority(1ms)).id == 2'
check 'install the built-in policy' "$tick" 'kernel.install_built_in().id == 2'
check 'fall back' "$tick" "$fall_back"
check 'fall back during a handover' "$swap" "$fall_back"
check 'hand over' "$swap" 'kernel.hand_over(edit policy); kernel.cores[0].queued == 64'
check 'hand over on more cores than the batch size' "$swap" \
  'kernel.hand_over(edit policy); kernel.cores[0].queued == 128' 128
check 'tick' "$tick" "$tick"
check 'tick during a handover' "$swap" "$tick"
check 'tick under the built-in policy' "$restore" "$tick"
check 'spawn' "$tick" 'kernel.spawn(edit policy).number > task.number'
check 'block' "$swap" "$block; kernel.status(task) == :blocked"
check 'exit' "$swap" 'kernel.exit(task, edit policy); kernel.status(task) == :exited'
check 'wake' "$block" 'kernel.wake(task, edit policy); kernel.task(task)?.core == 0'
check 'wake on a wide core' "$block; policy.policy.placement = 65536" \
  'kernel.wake(task, edit policy); kernel.task(task)?.core == 65536' 65537
check 'change a priority' 'kernel.set_priority(task, edit policy, 5)' "$change"
check 'change a priority during a handover' "$swap" "$change"
check 'change the time slice, and tick' "$restore; $tick" "kernel.set_time_slice(1ms); $tick"

# A card takes no more work to keep, finish or read after more tasks, ticks or terms.
current='kernel.current_card().urgent.count > 0'
list='kernel.cards().size > 1'
lookup='kernel.card_for(policy.id) is not none'
percentile='kernel.current_card().urgent.percentile(990) == 1ms'
aged='var (kernel, policy) = aged(each(1024, 4096))'

check 'read the current card' "$tick" "$current"
check 'list the cards' "$tick" "$list"
check 'look up a finished card' "$tick; $restore" "$lookup"
compare 'tick after many ticks' "$aged" "$tick" 1
compare 'finish a card after many ticks' "$aged" 'kernel.install_built_in().id > policy.id' 1
compare 'read the current card after many ticks' "$aged" "$current" 1
compare 'list the cards after many ticks' "$aged; $restore" "$list" 1
compare 'look up a finished card after many ticks' "$aged; $restore" "$lookup" 1
compare 'read a percentile after many ticks' "$aged" "$percentile" 1

# Four times the cores may take five times the work, which leaves room for a heap or a sorted map.
for policy in 'built_in()' 'RoundRobin(1ms)' 'StrictPriority(1ms)'; do
  for load in idle light lopsided busy; do
    compare "tick on $load cores under $policy" \
      "var (kernel, policy) = loaded($policy, each(256, 1024), :$load)" "$tick" 5
  done
done
