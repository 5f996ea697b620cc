#!/bin/sh
# A user can add the package just as it is. That proves it again, which takes over a minute the
# first time. Run this from the project's top.

set -eu
package=$PWD
project=$(mktemp -d)
trap 'rm -rf "$project"' EXIT

cd "$project"
head -n 1 "$package/package.stet" > package.stet
stet add "$package" plant/lockout
