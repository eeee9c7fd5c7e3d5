#!/bin/sh
# Prints the seeds in a range that make good gutters, as in `scripts/find_seeds.sh shower 0 10000`.
set -e
cd "$(dirname "$0")/.."
copy=$(mktemp -d)
trap 'rm -rf "$copy"' EXIT
cp -R package.stet saved site "$copy"
cd "$copy"

tests=site/src/seed_finder.tests
cat >> "$tests" <<END

test "prints seeds" {
  set_time_limit(60m)
  for seed in $2..$3 {
    if is_good(:$1, seed) { trace("seed {seed}") }
  }

  expect $2 < $3
}
END
stet test --optimized -v --only "prints seeds" "$tests" > log 2>&1 || { cat log >&2; exit 1; }
sed -n 's/.* logged  *seed //p' log
