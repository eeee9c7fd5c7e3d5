#!/bin/sh
# The rules' tests run as native code. This checks that a browser is dealt the very same gutters.
set -e
cd "$(dirname "$0")/.."
stet test --js site/src/rules/deal.tests --only "the gutter that it always has"
