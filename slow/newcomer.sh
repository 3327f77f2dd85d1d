#!/bin/sh
# Imports the package into new tools, as README.md says to. An importer proves the package's claims
# again, without proofs/found/ and by stricter rules, so this can fail while `stet prove` passes
# here. It takes about a quarter of an hour.
set -eu

package=$(cd "$(dirname "$0")/.." && pwd)
work=$(mktemp -d)
trap 'rm -rf "$work"' EXIT

# Prints the block of Stet in README.md that contains $1. With `text`, prints the output under it.
readme() {
  awk -v words="$1" -v wanted="${2:-stet}" '
    /^```./ { language = substr($0, 4); block = ""; next }
    /^```$/ {
      if (language == "stet") is_found = index(block, words)
      if (is_found && language == wanted) { printf "%s", block; is_printed = 1; exit }
    }
    { block = block $0 "\n" }
    END { exit !is_printed }
  ' "$package/README.md"
}

# Enters a tool that has only just added the package, with an empty cache. Its code is on stdin.
new_tool() {
  echo "== $1"
  tool=$(mktemp -d "$work/tool.XXXXXX")
  cp -R "$work/added/." "$tool"
  cd "$tool"
  cat > src/main.stet
  STET_CACHE=$(mktemp -d "$work/cache.XXXXXX")
}

# Enters a new tool whose code is the example that contains $1.
readme_tool() {
  readme "$1" > "$work/example.stet"
  new_tool "README.md's example with $1" < "$work/example.stet"
}

# The release has to print what README.md shows under the example that contains $1.
prints_as_shown() {
  readme "$1" text > shown.txt
  out/main > printed.txt

  # A listing ends with a line break, so printing one leaves an empty line.
  grep . printed.txt | diff shown.txt -
}

export STET_CACHE="$work/cache"
cd "$work"
stet new added tool empty
cd added
stet add "$package" vm/regcode

# Whichever of these comes first has to pass, so none may use what another has found.
readme_tool "x++"
stet prove --thorough

for option in --thorough --fresh; do
  readme_tool "x++"
  stet release "$option"
  prints_as_shown "x++"
done

echo "== passed"
