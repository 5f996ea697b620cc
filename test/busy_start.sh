#!/bin/sh
# A start on disk ends while an older tracker, in another process, saves as fast as it can. The
# plant has 100,000 pumps, each behind its own breaker, and one pump switches between reads.

set -eu
folder=$(mktemp -d)
trap 'touch "$folder/ended"; wait; rm -rf "$folder"' EXIT

stet build tests/programs/busy_start.stet -o "$folder/tracker"
cd "$folder"
./tracker older > found &
while [ ! -e register ] && kill -0 $!; do sleep 0.1; done
./tracker newer > expected
wait $!
diff expected found
