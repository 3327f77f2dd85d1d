#!/bin/sh
# Imports the package into new tools, as README.md says to. An importer proves the package's claims
# again, without proofs/found/ and by stricter rules, so this can fail while `stet prove` passes
# here. It takes about ten minutes.
set -eu

package=$(cd "$(dirname "$0")/.." && pwd)
work=$(mktemp -d)
trap 'rm -rf "$work"' EXIT

# Prints the block of Stet in README.md or REFERENCE.md that contains $1. With `text`, prints the
# output under it.
readme() {
  awk -v words="$1" -v wanted="${2:-stet}" '
    /^```./ { language = substr($0, 4); block = ""; next }
    /^```$/ {
      if (language == "stet") is_found = index(block, words)
      if (is_found && language == wanted) { printf "%s", block; is_printed = 1; exit }
    }
    { block = block $0 "\n" }
    END { exit !is_printed }
  ' "$package/README.md" "$package/REFERENCE.md"
}

# Enters a tool that has only just added the package, with an empty cache. Its code is on stdin.
new_tool() {
  echo "== $1"
  tool=$(mktemp -d "$work/tool.XXXXXX")
  cp -R "$work/added/." "$tool"
  cd "$tool"
  cat > src/main.stet
  STET_CACHE=$(mktemp -d "$work/cache.XXXXXX")
}

# Enters a new tool whose code is the example that contains $1.
readme_tool() {
  readme "$1" > "$work/example.stet"
  new_tool "the example with $1" < "$work/example.stet"
}

# The release has to print what's shown under the example that contains $1.
prints_as_shown() {
  readme "$1" text > shown.txt
  out/main > printed.txt

  # A listing ends with a line break, so printing one last leaves an empty line.
  printf '%s\n' "$(cat printed.txt)" | diff shown.txt -
}

export STET_CACHE="$work/cache"
cd "$work"
stet new added tool empty
cd added
stet add "$package" vm/regcode

# The first example has to run with no warning.
readme_tool "x++"
stet check > checked.txt 2>&1
stet run src/main.stet >> checked.txt 2>&1
if grep -i warning checked.txt; then exit 1; fi

# Whichever of these comes first has to pass, so none may use what another has found.
readme_tool "x++"
stet prove --thorough

for option in --thorough --fresh; do
  readme_tool "x++"
  stet release "$option"
  prints_as_shown "x++"
done

new_tool "a loader that must not panic" <<'END'
must not panic

import vm/regcode { StackFunction }

fn main() {
  module = [StackFunction { parameter_count: 0, local_count: 0, code: [35] }]
  functions = regcode.translate(module) catch _ { return }
  Console.print("{functions.size}")
}
END
stet release
test "$(out/main)" = 1

readme_tool "must not panic"
stet release
prints_as_shown "must not panic"

readme_tool "tasks.isolated"
stet release
prints_as_shown "tasks.isolated"

# An importer only proves what it reaches, so this one reaches all that the package offers. It also
# relies on the package's claims for its own and for its guards, and then proves the rest of them.
new_tool "everything" <<'END'
must not panic
must terminate

import vm/regcode { BadCode, Operand, StackFunction, StackOp, assemble }

fn count(module: [StackFunction]) -> Size fails BadCode {
  claim if succeeds { result == module.size }

  regcode.translate(module).size
}

fn switch_to(target: u32) -> List<u8> {
  var code = List<u8>()
  StackOp.for_constant(7).append_to(edit code, 7)
  start = code.size
  StackOp.append_switch(edit code, [0], 0)
  StackOp.store_switch(edit code, start, [target], target)
  code
}

fn main() {
  Console.print("{Operand.int8.can_hold(7)}")
  arm = assemble("call 0; ret") catch e {
    Console.print("{e}")
    return
  }

  module = [StackFunction { parameter_count: 0, local_count: 0, code: switch_to(13) + arm }]
  _ = count(module) catch _ { return }
  functions = regcode.translate(module) catch e {
    Console.print("{e}")
    return
  }

  for function in functions {
    Console.print("{function.first_temporary()}\n{function.listing()}")
    for instruction in function.instructions {
      Console.print(function.describe(instruction))
      if instruction.op is :call { Console.print("{function.arguments_of(instruction)}") }
      if instruction.op is :switch {
        Console.print("{function.targets_of(instruction)} {function.target_for(instruction, 0)}")
      }
    }
  }
}
END
stet prove --thorough
stet release
stet prove deps

echo "== passed"
