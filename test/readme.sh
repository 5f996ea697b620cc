#!/bin/sh
# README.md's first example prints what README.md says. slow/release.sh releases it as a user would.

set -eu
mkdir -p tmp
folder=$(mktemp -d tmp/readme.XXXXXX)
trap 'rm -rf "$folder"' EXIT

first_block() { sed -n "/^\`\`\`$1\$/,/^\`\`\`\$/p" README.md | sed -e 1d -e '/^```$/,$d'; }

first_block stet | sed 's|^import plant/lockout|import lockout|' > "$folder/main.stet"
first_block text > "$folder/expected"
stet run "$folder/main.stet" > "$folder/printed"
diff "$folder/expected" "$folder/printed"
