#!/bin/sh
# Nobody can forge a permit or copy a tracker. Code inside this project can import private modules,
# so each attempt is compiled in a project of its own that adds the package, as a user's would.

set -eu
package=$PWD
project=$(mktemp -d)
unproved=$(mktemp -d)
trap 'rm -rf "$project" "$unproved"' EXIT

# This line would have `stet add` prove the package again, which slow/release.sh waits for.
sed '/^must only panic explicitly$/d' lockout.stet > "$unproved/lockout.stet"
cp -R package.stet lockout.fakes src "$unproved"

cd "$project"
head -n 1 "$package/package.stet" > package.stet
stet add "$unproved" plant/lockout > add.log 2>&1 || { cat add.log; exit 1; }
echo "  may use Clock, Random" >> package.stet

check() {
  printf '%s\n' "import json" "import uuid { Uuid }" \
    "import plant/lockout { Permit, Serial, StoredTracker, Tracker }" "$1" > attempt.stet
  stet check attempt.stet > check.log 2>&1
}

# Takes the error's code too, so that a typo in an attempt can't pass for a rejection.
expect_rejected() {
  if check "$2" || ! grep -q "error: $1:" check.log; then
    echo "This should be rejected with $1: $2"
    cat check.log
    exit 1
  fi
}

check 'pub fn f(t: Tracker, p: Permit) -> Bool { t.is_active(p) }' || { cat check.log; exit 1; }

expect_rejected not-yours 'pub fn f(s: Serial) -> Permit { Permit(s) }'
expect_rejected not-yours 'pub fn f(p: Permit) -> Serial { reveal p }'
expect_rejected not-yours 'pub port Forge { make() -> Permit }'
expect_rejected private-field 'pub fn f(id: Uuid) -> Serial { Serial { tracker_id: id, number: 1 } }'
expect_rejected unmet-trait 'pub fn f(text: Str) -> Permit? { json.try_decode<Permit>(text) }'
expect_rejected unknown-module 'import plant/lockout/src/serials'

expect_rejected unmet-trait 'pub fn f(t: Tracker) -> Tracker { copy t }'
expect_rejected unmet-trait 'pub fn f(text: Str) -> Tracker? { json.try_decode<Tracker>(text) }'
expect_rejected not-a-place 'pub fn f(edit t: Tracker, p: Permit) {
  if edit t.entry(p) is some(entry) { entry.suspension = none }
}'

for field in id controllers reports register; do
  expect_rejected private-field "pub fn f(t: Tracker) { _ = t.$field }"
done

# Nor can anyone get at a stored tracker's own tracker, to change it with no save.
check 'pub fn f(s: StoredTracker, p: Permit) -> Bool { s.tracker.is_active(p) }' ||
  { cat check.log; exit 1; }

expect_rejected unmet-trait 'pub fn f(s: StoredTracker) -> StoredTracker { copy s }'
expect_rejected private-field 'pub fn f(s: StoredTracker) { _ = s.saver }'
expect_rejected private-field 'pub fn f(edit s: StoredTracker) { s.tracker.refresh() }'
expect_rejected private-field 'pub fn f(take s: StoredTracker) -> Tracker { take s.tracker }'

# A new function could hand out a permit or a second tracker, or change a tracker without being a
# method, which the claims on `every method` wouldn't see. Add to this list only with that in mind.
cat > expected <<'END'
pub fn Tracker.new(controllers: [Str]) -> Tracker fails Refusal
pub fn Tracker.issue(edit self, equipment: Str) -> Permit fails Refusal
pub fn Tracker.open_permits(self) -> List<Permit>
pub fn StoredTracker.new(controllers: [Str]) -> StoredTracker fails Refusal
pub fn StoredTracker.issue(edit self, equipment: Str) -> Permit fails Refusal
END

(cd "$package" && stet doc lockout.stet --quiet) > interface 2> doc.log
grep -E '(->.*|\bedit \w+: [^,]*)\b(Issued|Permit|Serial|Tracker|StoredTracker)\b' interface > actual || true
diff expected actual
