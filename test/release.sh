#!/bin/sh
# Releases new programs that add this package, as README.md says to. Each release proves again the
# claims that its calls rely on, and without what's saved in this project's proofs/found/.
set -e

package=$PWD
program=$(mktemp -d)
trap 'rm -rf "$program"' EXIT
cd "$program"

stet new . tool
rm -rf src/* test/*
stet add "$package" music/looper

# This is README.md's first example.
awk '/^```$/ { exit } is_inside; /^```stet$/ { is_inside = 1 }' "$package/README.md" > src/main.stet
stet release
out/main > printed
printf '%s\n' '[1.5, 2.5, 3.5, 4.5]' '[1, 2, 3, 4]' | diff - printed

release_with() {
  cat > src/main.stet <<END
import music/looper { Looper, Settings }

fn main() {
  var looper = Looper(Settings.for_rate(48_000, memory_seconds: 60))
  var output = [F32(0); 4]
$(printf '  %s\n' "$@")
  Console.print("{output}")
}
END
  stet release
}

# These are all the calls in README.md's table. They're released together, and then one at a time.
set -- \
  'looper.press()' \
  '_ = looper.process([1.0, 2.0, 3.0, 4.0], edit output)' \
  'looper.press(late_by: 2)' \
  'looper.double()' \
  'looper.copy_to(edit output)' \
  'looper.undo()' \
  'looper.set_round_trip(576)' \
  'looper.restart()' \
  'looper.measure_round_trip()' \
  'looper.clear()' \
  'Console.print("{looper.mode} {looper.length()} {looper.position()} {looper.undo_steps()}")' \
  'Console.print("{looper.used_chunks()} {looper.round_trip} {looper.is_measuring()}")'

release_with "$@"
out/main > printed
printf '%s\n' 'empty 0 0 0' '0 576 true' '[1, 2, 1, 2]' | diff - printed

for call; do release_with "$call"; done
