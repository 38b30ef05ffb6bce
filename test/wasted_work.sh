#!/bin/sh
# Each `each` below writes two logs that should take the same work to read, within 2%. Stet counts
# that work, so unlike a timing, this gives the same answer on a slow or a busy machine.
set -eu

logs=$(cat <<'END'
fn entries(lines: Str) -> Int { Logbook("{lines}\n".repeat(500)).entries.size }
const klog = "I0108 03:00:00.100000 1 a.go:12]"

// A clue to the level that's outranked costs no more than a word that isn't one.
entries("{klog} {each("level", "label")}=info msg=synced pod=web-1")
entries("{klog} \"Update limit\" priority {each("level", "label")}=\"workload-low\" seats=1")
entries("{klog} tank=\{\"{each("level", "label")}\":50}")
entries("{klog} app-{each("WARN", "WARM")}-slow")
entries("03:00:00 sent it {each("level", "label")}=info\npanic: nil map")

// pino's number is outranked here, and only a name in double quotes could be that.
entries("app-WARN-slow \{\"msg\":\"it took a long time\",{each(`"level"`, "'level'")}:\"info\"}")

// Levels that take turns in lines of one shape cost no more than a single level.
entries("read tank=\{\"level\":30}\nread tank=\{\"level\":{each(50, 30)}}")
entries("\{\"level\":30,\"msg\":\"sent\"}\n\{\"level\":{each(50, 30)},\"msg\":\"sent\"}")
entries("{klog} synced\n{klog.replace("I", each("E", "I"))} synced")
END
)

printf '%s\n' "$logs" | stet eval --cost site/src/rules/logbook.stet |
  awk -v pairs="$(printf '%s\n' "$logs" | grep -c 'each(')" '
    { print }
    match($0, /[0-9]+ units of work/) {
      work = substr($0, RSTART, RLENGTH) + 0
      if (++count % 2 == 1) { first = work; next }
      if (first > work * 1.02) {
        printf "    FAILED: the first takes %.0f%% more work\n", 100 * first / work - 100
        failed = 1
      }
    }
    END {
      if (count != 2 * pairs) { print "FAILED: not every log was measured"; failed = 1 }
      exit failed
    }'
