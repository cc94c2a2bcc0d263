#!/bin/sh
# Runs the README's example in a program of its own. That program mustn't have to prove the package's
# claims again, as it would if a `pub` function had a `proved require`.
set -eu

package=$PWD
work=$(mktemp -d)
trap 'rm -rf "$work"' EXIT

cd "$work"
stet new app tool empty
cd app
stet add "$package" local/supervision
rm -f src/main.tests
example() {
  awk -v wanted="$1" '/^```/ { is_example = ($0 == "```stet" && ++seen == wanted); next } is_example' \
    "$package/README.md"
}
example 1 > src/main.stet

stet prove > proved.txt 2>&1 || { cat proved.txt; exit 1; }
if grep '^Proved' proved.txt; then
  echo "the example has no claims, but had to prove some of the package's" >&2
  exit 1
fi

stet run src/main.stet > printed.txt
printf 'start %s\n' logger bus lidar > expected.txt
printf 'stop %s\n' lidar bus logger >> expected.txt
diff expected.txt printed.txt

# The second example is a policy, which tests/outage.tests tries out.
example 2 > src/policy.stet
grep -q Backoff src/policy.stet
stet check src/policy.stet
