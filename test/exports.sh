#!/bin/sh
# Checks that callers see just these types, since `stet check --fix` can export a private one.
set -eu

expected="Action BadLine Cell Change Derivation Grammar InnerChange Kind Obstacle Outcome"
expected="$expected Paradigm Problem Removal Stage Step StepEffect Tie Value"
exported=$(awk '$1 == "pub" && ($2 == "type" || $2 == "data") { print $3 }' wordforms.stet |
  LC_ALL=C sort | paste -sd ' ' -)

if [ "$exported" != "$expected" ]; then
  echo "wordforms.stet exports: $exported" >&2
  exit 1
fi
