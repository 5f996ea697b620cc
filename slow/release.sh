#!/bin/sh
# A user can add the package just as it is, and release a program that uses it. Each of those proves
# some of the package's claims again, without proofs/found/. Run this from the project's top.

set -eu
package=$PWD
work=$(mktemp -d)
trap 'rm -rf "$work"' EXIT

# A user has none of the proofs that this machine has kept.
export STET_CACHE="$work/cache"

# A call that's added to the package has to be added to tests/programs/every_call.stet.
stet doc lockout.stet --quiet > "$work/interface"
sed -n -e 's/^pub fn Tracker\.\([a-z_]*\)(.*self.*/tracker.\1(/p' \
  -e 's/^pub fn StoredTracker\.\([a-z_]*\)(.*self.*/stored.\1(/p' "$work/interface" |
  while read -r call; do
    grep -qF "$call" tests/programs/every_call.stet || { echo "Nothing calls $call)"; exit 1; }
  done

mkdir "$work/project"
cd "$work/project"
head -n 1 "$package/package.stet" > package.stet
stet add "$package" plant/lockout
echo "  may use Clock, Random" >> package.stet

as_a_user() {
  sed -e 's|^import lockout|import plant/lockout|' -e 's|^import /demo/|import ./|' "$package/$1"
}

# Takes a name for the program, and reads its source.
release() {
  echo "Releasing $1"
  cat > main.stet
  rm -rf proofs
  stet needs main.stet --fix
  stet release main.stet
}

sed -e '1,/^```stet$/d' -e '/^```$/,$d' "$package/README.md" | release "README.md's first example"
as_a_user demo/disk_store.stet > disk_store.stet
as_a_user demo/main.stet | release "the demo"
as_a_user tests/programs/every_call.stet | release "a program that makes every call"

# A release proves only what its program reaches, so each call is tried by itself too.
as_a_user tests/programs/every_call.stet > every_call
for kind in tracker stored; do
  grep -E "^  (_ = |for permit in )?$kind\." every_call > calls
  echo >> calls  # This is for a program that only starts one.
  while IFS= read -r call; do
    awk -v kind="$kind" -v call="$call" '
      /^}/ { is_in_use = 0 }
      !is_in_use { print }
      is_in_use && $1 == "var" && $2 == kind { print; print call }
      /^fn use_/ { is_in_use = 1 }
    ' every_call > one_call
    release "a program with one $kind, and the call:$call" < one_call
  done < calls
done
