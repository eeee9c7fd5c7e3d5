#!/bin/sh
# Checks the figures' places in every preview, where the gate's test takes a sample.
set -e
cd "$(dirname "$0")/.."
copy=$(mktemp -d)
trap 'rm -rf "$copy"' EXIT
cp -R package.stet saved site "$copy"
cd "$copy"

tests=site/src/picture/placement.tests
sed 's/^const gate_stride = .*/const gate_stride = 1/' "$tests" > whole && mv whole "$tests"
grep -q '^const gate_stride = 1$' "$tests"
stet test --optimized "$tests"
