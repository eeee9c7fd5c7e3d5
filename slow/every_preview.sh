#!/bin/sh
# Checks the figures' places in every preview, and in 30 times as many scenes of floating things as
# the gate does.
set -e
cd "$(dirname "$0")/.."
copy=$(mktemp -d)
trap 'rm -rf "$copy"' EXIT
cp -R package.stet saved site "$copy"
cd "$copy"

tests=site/src/picture/placement.tests
sed 's/^const gate_stride = .*/const gate_stride = 1/' "$tests" > whole && mv whole "$tests"
grep -q '^const gate_stride = 1$' "$tests"
stet test --optimized "$tests"
