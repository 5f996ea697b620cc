#!/bin/sh
# A user can add the package just as it is, and release a program that uses it. Each of those proves
# some of the package's claims again, without proofs/found/. Run this from the project's top.

set -eu
package=$PWD
work=$(mktemp -d)
trap 'rm -rf "$work"' EXIT

# A user has none of the proofs that this machine has kept.
export STET_CACHE="$work/cache"

mkdir "$work/project"
cd "$work/project"
head -n 1 "$package/package.stet" > package.stet
stet add "$package" plant/lockout
echo "  may use Clock, Random" >> package.stet

as_a_user() {
  sed -e 's|^import lockout|import plant/lockout|' -e 's|^import /demo/|import ./|' "$package/$1"
}

# Takes a name for the program, and reads its source.
release() {
  echo "Releasing $1"
  cat > main.stet
  rm -rf proofs saved
  stet release main.stet
}

as_a_user demo/disk_store.stet > disk_store.stet
as_a_user demo/main.stet | release "the demo"
as_a_user tests/programs/every_call.stet | release "a program that makes every call"
