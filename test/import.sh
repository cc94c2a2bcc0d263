#!/bin/sh
# Runs the README's example in a program of its own. It has no claims, so it mustn't have to prove
# the package's again, as it would if a `pub` function had a `proved require`.
set -eu

. test/shared/importer.sh

readme_example 1 | make_importer app
cd "$work/app"

quietly stet prove
if grep '^Proved' "$work/log.txt"; then
  echo "the example has no claims, but had to prove some of the package's" >&2
  exit 1
fi

stet run src/main.stet > printed.txt
printf 'start %s\n' logger bus lidar > expected.txt
printf 'stop %s\n' lidar bus logger >> expected.txt
diff expected.txt printed.txt

# The other examples are policies. Each has to be the one that its tests try out.
check_policy() {
  readme_example "$1" > src/policy.stet
  stet check src/policy.stet
  grep -v '^import' src/policy.stet | grep . > advised.txt
  sed -n 's/^pub //; /^const .*patient/,/^}/p' "$package/tests/$2.tests" | diff advised.txt -
}
check_policy 2 outage
check_policy 3 hopeless
