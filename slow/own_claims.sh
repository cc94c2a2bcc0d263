#!/bin/sh
# Proves and releases programs that use a tree and have claims of their own. Each has to prove the
# package's claims again, with none of the proofs that are saved here, so this takes some minutes.
# Run it from the package's top.
set -eu

package=$PWD
work=$(mktemp -d)
trap 'rm -rf "$work"' EXIT

# Makes a program of standard input, and proves and releases it.
release() {
  cd "$work"
  cat > main.txt
  stet new "$1" tool empty > /dev/null
  cd "$1"
  stet add "$package" local/supervision > /dev/null
  rm -f src/main.tests
  mv ../main.txt src/main.stet
  for command in prove release; do
    began=$(date +%s)
    stet "$command" > log.txt 2>&1 || { cat log.txt; exit 1; }
    echo "$1: stet $command took $(($(date +%s) - began)) s"
  done

  out/main > printed.txt
}

first_example() {
  awk '/^```/ { is_example = ($0 == "```stet" && ++seen == 1); next } is_example' "$package/README.md"
}

{
  first_example | sed 's/^  loop {/  Console.print("{larger(1, 2)}")\n&/'
  cat <<'END'

fn larger(a: Int, b: Int) -> Int {
  claim result >= a

  if a < b { b } else { a }
}
END
} | release unrelated
grep -qx 2 "$work/unrelated/printed.txt"

{
  first_example | sed 's/tree.shut_down()/{ _ = finish(edit tree, Clock.monotonic()) }/'
  cat <<'END'

fn finish(edit tree: Tree<Text, Int>, now: MonotonicTime) -> Bool {
  claim not result

  tree.shut_down()
  tree.next(now) is :start(_, _)
}
END
} | release reliant
grep -q '_ = finish' "$work/reliant/src/main.stet"
