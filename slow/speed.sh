#!/bin/sh
# Runs site/src/speed.tests one run at a time, and fails if any takes over 30 seconds. The gate gives
# some of them longer, since there they share the machine with the other tests. This takes a few
# minutes, and needs a machine that isn't busy.
set -eu

project=$(cd "$(dirname "$0")/.." && pwd)
copy=$(mktemp -d)
trap 'rm -rf "$copy"' EXIT

# A test's time limit has to be a literal, so it's lowered in a copy of the project.
tests=site/src/speed.tests
mkdir "$copy/site"
cp -R "$project/package.stet" "$project/saved" "$copy"
cp -R "$project/site/src" "$project/site/index.html" "$project/site/style.css" "$copy/site"
sed 's/set_time_limit([^)]*)/set_time_limit(30s)/' "$project/$tests" >"$copy/$tests"

cd "$copy"
STET_JOBS=1 stet test --thorough --fresh "$tests"
