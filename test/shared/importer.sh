# What the scripts that import the package share. They source this from the package's top.

package=$PWD
work=$(mktemp -d)
trap 'rm -rf "$work"' EXIT

# Prints the first, second or third Stet example in README.md, given 1, 2 or 3.
readme_example() {
  awk -v wanted="$1" '/^```/ { is_example = ($0 == "```stet" && ++seen == wanted); next } is_example' \
    "$package/README.md"
}

# Runs a command, and only shows what it printed if it fails. That's left in "$work/log.txt".
quietly() {
  "$@" > "$work/log.txt" 2>&1 < /dev/null || { cat "$work/log.txt"; exit 1; }
}

# Makes a program with this name that imports the package, and goes to its folder. Its source is
# standard input.
make_importer() {
  cd "$work"
  quietly stet new "$1" tool empty
  cd "$1"
  quietly stet add "$package" local/supervision
  rm -f src/main.tests
  cat > src/main.stet
}
