# Reference
[README.md](README.md) introduces the package, and says what's proved and what's only tested. This page has the details that you need to write a compiler, an interpreter or a loader.

## What goes in
`translate` takes a module's functions. Each has up to 255 parameters, which are the first of its up to 65,535 locals, and up to 64 MiB of code. The other locals start at 0, and a function returns one value. Values are signed 64-bit integers.

An instruction is a one-byte opcode and then its operand, if any, in little-endian order. A compiler writes one with `StackOp.get.append_to(edit code, 3)`. For examples and tests, `assemble` reads text, with labels such as `again:` and `push` for a constant of any size.

| Opcodes | Instructions | Operand | What they do |
|-|-|-|-|
| 0–2 | `push8` `push32` `push64` | i8, i32, i64 | Push a constant |
| 3–4 | `get` `set` | u16 | Push a local, or pop into one |
| 5–9 | `drop` `dup` `swap` `over` `rot` | | Shuffle, as in Forth |
| 10–19 | `add` `sub` `mul` `div` `rem` `bit_and` `bit_or` `bit_xor` `shl` `shr` | | Pop b, pop a, and push a *op* b |
| 20–25 | `eq` `ne` `lt` `le` `gt` `ge` | | The same, pushing 1 or 0 |
| 26–28 | `neg` `is_zero` `load` | | Replace the top value. `load` reads the word at that address |
| 29 | `store` | | Pop a value, pop an address, and write the word |
| 30–32 | `jump` `jump_if` `jump_unless` | u32 | Go to an offset in this function. The last two pop a condition, where 0 is false |
| 33 | `call` | u32 | Pop the arguments of the module's function at that position, last first, and push its result |
| 34–35 | `ret` `trap` | | Return the top value, or stop. Other values may be left on the stack |
| 36 | `switch` | u16, then u32s | Pop v, and go to entry v if 0 <= v < the count, or else to the default. The count is followed by that many entries and then the default, each an offset in this function |

The translator never evaluates anything, so overflow, division by zero and bad addresses are up to your interpreter. demo/stack_machine.stet wraps on the first, and traps on the others.

One bad function fails the whole module with `BadCode`, which has the first such function, the offset and the problem. That covers unknown or truncated instructions, missing locals and functions, jumps past the end or into the middle of an instruction or a switch's table, stack underflow, paths that meet with different depths, and paths that run off the end. NOTES.md says which fault is reported if a function has several.

A jump that no path reaches may lead to exactly the end of the code, as the one over the `else` arm does when both arms of a final `if` return. The function translates just as it would with a `trap` there, and about as quickly. If a path does reach such a jump, it's a `bad_target`.

### Writing a switch
A `switch` chooses among up to 65,535 entries and a default in one dispatch, and never falls through. Its targets may repeat or lead backward, and it may have no entries. It counts as a jump wherever this page says "jump", and all of its targets count as reached, even if v is a constant. In text it's `switch a b other`, where the last label is the default.

A compiler calls `StackOp.append_switch`, and not `append_to`. If the arms come later, write any offsets at first, and then the real ones with `StackOp.store_switch`:

```stet
start = code.size
StackOp.append_switch(edit code, List.filled(2, u32(0)), 0)
var arms = List<u32>()
for result in [10, 20, -1] {
  arms.push(u32(code.size))
  StackOp.push8.append_to(edit code, result)
  StackOp.ret.append_to(edit code)
}

StackOp.store_switch(edit code, start, arms[..2], arms[2])  // The entries, and the default.
```

`store_switch` changes only the targets. It panics, before it writes anything, unless the byte at that offset is a switch's opcode and the count after it is the number of entries that you give. It looks at just those three bytes, so it can't tell a real switch from an operand that looks like one.

If you read bytecode yourself, a switch takes 7 bytes and 4 for each entry. Its `operand.size` only covers the count.

## What comes out
A `RegisterFunction` has a list of `Instruction { op, a, b, c }`, of 16 bytes each. `a` is the register that's written or the address that's jumped to, and `b` and `c` are the registers that are read. `op.shape` says which of them an operation uses.

- **Frames.** A frame has `register_count` registers: the locals, then the constants, then the temporaries. Equal constants share a register. On entry, it has to hold the arguments and `constants`, with the other locals at 0. You needn't copy the constants for each call (see Calls that don't pay for constants).
- **Calls.** `b` is the callee, and `arguments_of(instruction)` lists the registers to pass, wherever they are.
- **Switches.** Each one that a path reaches is one instruction, listed as `switch l0 -> 1 2 else 3`. `b` is the register that has v, and `a` is the number of entries. Their addresses start at `targets[c]`, with the default's after them. To run one, go to `target_for(instruction, r[b])`, which takes constant time and doesn't allocate. It's `targets[c + v]` if 0 <= v < a, comparing all 64 bits, and otherwise `targets[c + a]`. `targets_of(instruction)` lists them all.
- **Copies.** A `move` appears in three places: on the way to a join, before a local is overwritten while the stack remembers it, and for your own assignments, such as `x = y` or `x = 5`. A result goes straight to its local if `set` or `dup; set` comes next, with no jump leading there. One that waits on the stack, as in `x, y = f(), g()`, needs a `move`.
- **Joins.** Where paths meet, the value at depth i of the stack is in temporary i. The target of a backward jump always counts as a join. So does that of a forward jump with more than 32 values that were pushed or shuffled since the last join. A switch is one way into a target, however many entries name it. If any target is a join, it makes its copies once, before it chooses, and otherwise it makes none. All of this goes by the stack code's own targets, before any shortcut is taken.
- **Branches.** A comparison that's followed by a conditional jump becomes one instruction, such as `jump_lt`.
- **Shortcuts.** A target that leads to a plain `jump` goes straight to where that jump leads, as described below.
- **Offsets.** `offsets[address]` is where an instruction came from, for traps and stack traces. A combined branch has the jump's offset. A `move` has that of the `set` or jump that needed it, or of the instruction that falls into the join. So offsets aren't always in order, as README.md's example shows.
- **Listings.** `describe(instruction)` returns one instruction as text. `listing()` returns them all, each with its address and, after an `@`, its offset. It checks every instruction first, so Stet may give a call of it a `slow-guard` warning. That check costs little beside the listing, so write `// allow(slow-guard): why` above the call.

### Jumps that are passed over
When an `if` or a `switch` ends a loop, the jump at the end of an arm lands on another one, back to the top. So where a target leads to a plain `jump` with no work to do first, it goes straight to where that jump leads, through any number of them. That's always done, for every kind of jump and for each entry and default of a switch, forward and backward. Here's Euclid's algorithm by subtraction, where address 3 would otherwise lead to 5:

```text
   0  jump_eq l0 l1 -> 6        @7
   1  jump_le l0 l1 -> 4        @19
   2  l0 = sub l0 l1            @30
   3  jump -> 0                 @34
   4  l1 = sub l1 l0            @45
   5  jump -> 0                 @49
   6  ret l0                    @57
```

- Pushes, drops and shuffles aren't work, unless they need a `move` on the way to a join. Anything else that makes an instruction still runs, including an operation whose result is dropped.
- Only the addresses that are jumped to change. A jump that's passed over stays in the output, even if nothing leads to it any more, and code that falls into it still runs it.
- Plain jumps that go round in a circle still never end. One of them then leads to itself, and the others lead to that one.

**A branch or a switch's entry that led forward in your stack code may now lead backward,** and the other way round. A loop may then go round without running any plain `jump`. So if your interpreter counts fuel, checks for interrupts or looks for hot loops on the way back, do that in every kind of jump and in a switch, whenever the new address isn't greater than the current one.

## Loading code that you don't trust
### A loader that can't panic
Your program can say `must not panic`, and `must terminate` too. Its first release then proves the package's part again, which takes a minute or two.

```stet
must not panic

import vm/regcode { RegisterFunction, StackFunction, assemble }

fn main() {
  code = assemble("get 0; switch a b; a:; get 0; call 0; ret; b:; trap") catch _ { return }
  module = [StackFunction { parameter_count: 1, local_count: 1, code }]
  functions = regcode.translate(module) catch refusal {
    Console.print("refused: {refusal}")
    return
  }

  for function in functions { inspect(function) }
}

fn inspect(function: RegisterFunction) {
  proved require every instruction in function.instructions {
    function.has_targets_for(instruction) and function.has_arguments_for(instruction)
  }

  for instruction in function.instructions {
    if instruction.op is :switch {
      Console.print("for 7, go to {function.target_for(instruction, 7)}")
    } else if instruction.op is :call {
      Console.print("pass the registers {function.arguments_of(instruction)}")
    }
  }
}
```
```text
for 7, go to 3
pass the registers [0]
```

`target_for` needs a switch whose table is in that function, and `arguments_of` needs a call whose arguments are. So test the instruction's `op`, and the rest follows from what `translate` promises. A function of yours that's handed the output asks for that with the `proved require` above, which never runs. If a `RegisterFunction` comes from anywhere else, test `has_targets_for` or `has_arguments_for` with an `if`.

Use the `must` lines, and not a `claim never panics` or `claim terminates` on your own function. From outside the package, Stet doesn't manage to prove those of a call of `translate`.

### A limit on memory
`translate` has no limit of its own, and a crafted module can take hundreds of times its size. Inside `tasks.isolated` with a memory limit, such a translation is stopped and your program goes on. Bad code still fails with `BadCode`, and a stop fails with `tasks.StopReport`:

```stet
import tasks
import vm/regcode { BadCode, StackFunction, assemble }

fn load(module: [StackFunction]) -> Text {
  limits = tasks.Limits { memory: 256 << 20 }
  functions = tasks.isolated(limits, () => regcode.translate(module)) catch e {
    return match e {
      BadCode(refusal) => "bad code: {refusal}"
      tasks.StopReport(report) => "stopped: {report.reason}"
    }
  }

  // allow(slow-guard): The listing goes through every instruction anyway.
  functions[0].listing()
}

fn function_of(code: [u8]) -> StackFunction {
  StackFunction { parameter_count: 1, local_count: 1, code }
}

fn main() {
  // This is 1.6 MB of valid code, which takes over 600 MB to translate.
  labels = List.filled_by(3000, arm => "a{arm}")
  arms = labels.map(label => "{label}:; {"call 1; ".repeat(100)}ret; ")
  crafted = assemble("{"get 0; ".repeat(25_501)}switch {labels.join(" ")}; {arms.join("")}")
  callee = StackFunction { parameter_count: 255, local_count: 255, code: assemble("get 0; ret") }

  Console.print(load([function_of(crafted), callee]))
  Console.print(load([function_of([200])]))
  Console.print(load([function_of(assemble("get 0; ret"))]))
}
```
```text
stopped: the work ran out of memory
bad code: function 0, offset 0: no instruction has this opcode
   0  ret l0                    @3
```

The runtime also reports each stop on standard error. Its limit is loose, so allow for a brief peak of two or three times as much, and for a copy of the result. It only works in a native program.

## Speed
`stet build bench/load.stet -o tmp/load && tmp/load` times the loading of a large application: 2,000 modules with 100,000 functions and 40 MB of bytecode, one call for each module. The times are from a shared cloud machine, and vary by about a fifth.

| | One core | Four cores |
|-|-:|-:|
| With AVX-512 | 290 ms | 135 ms |
| With AVX2 | 480 ms | 215 ms |

With a 16-entry switch at the start of every tenth function, and a statement in each arm, it has a tenth more bytecode and takes about a third longer. The bench times that too. Passing over jumps takes about 4% of either load.

A load peaks at about 240 MB, nearly all of which is the bytecode and the results. Freeing the results takes another 15 to 30 ms.

- **Cores.** A module of more than about 2 KB is shared among the idle cores, with the same output on any number. `STET_CORES=1` keeps a program to one. A function is never split, so one of 500 KB takes about 2 ms, and one of 64 MiB with an instruction in every byte takes about 2 seconds and 4 GB.
- **Memory.** That's about 60 bytes for each byte of code, or 110 if the fast translator gives up near the function's end. Crafted code takes more. The worst that's been measured is about 430, from calls with 255 arguments, so 15 MB of code took 6.5 GB. `translate` has no limit of its own, so set one for modules that you don't trust (see A limit on memory).
- **Two translators.** The one in fast/ works on 64 instructions at a time, though it first splits a function that has a switch one instruction at a time. It leaves some functions to the plain one in core/, which runs at about 60 MB/s on a core: bad ones, those with a stack deeper than 32, and a few shapes that a compiler seldom writes, such as results that are swapped just before a jump. A module of under 64 bytes goes straight to the plain one, and takes about 300 ns, or up to a millisecond if it declares 65,535 locals.

bench/main.stet times other kinds of module, and measures what the translation gains:

| | Stack code | Register code |
|-|-:|-:|
| Instructions in 10 MB of compiler-like code | 4,076,475 | 1,744,867 |
| A sieve up to 1,000,000, in the demo's interpreters | 55 ms | 18 ms |
| `fibonacci(32)`, where the calls take most of the time | 138 ms | 115 ms |
| A million calls that return early, of a function with 10 constants | 26 ms | 16 ms |
| The same with 1,000 constants | 26 ms | 16 ms |
| The same with 10,000 constants | 25 ms | 17 ms |
| A million rounds of a loop that takes each of 64 arms in turn, by comparisons | 190 ms | 45 ms |
| The same by a switch | 21 ms | 14 ms |

So a switch makes that loop about 3 times as fast in register code, where a round takes 6 dispatches instead of 37. In stack code it's 9 times as fast.

### Calls that don't pay for constants
An interpreter that copies `constants` on every call is correct, but takes over 2 seconds for the row with 10,000 constants. No instruction writes a constant, so a frame still has them all when its call returns. demo/register_machine.stet makes use of that, and yours can too:

1. Keep a list of spare frames for each function, which starts empty.
2. For a call, take a frame from the callee's list. Only if there's none, make one and copy in `constants`.
3. Copy in the arguments, and zero the other locals. The temporaries needn't be cleared.
4. When the call returns, put the frame back on that list.

A function then pays for its constants only when it has more calls in progress at once than it's had before, and never if it isn't called. The price is memory, since each function keeps as many frames as its deepest recursion needed. The demo frees them when `run` ends, and finds the lists in a map so that a short run in a large module stays quick. If your interpreter has its own record for each function, keep the list there, which saves the lookup and lets frames last from one run to the next.

## Helpers that can panic
These helpers panic if they're misused:

- `append_to`, if the operand doesn't fit its instruction, or the instruction is a switch. You can ask first with `op.operand.can_hold(number)`.
- `append_switch` and `store_switch`, on more than 65,535 entries. `store_switch` also panics if the switch doesn't fit in the code, or if that offset doesn't have a switch's opcode and the same count.
- `targets_of` and `target_for`, on anything but a switch, and `arguments_of`, on anything but a call.
- Those three, `describe` and `listing`, if a switch's table or a call's arguments aren't in that function's lists.
- `listing`, if the function doesn't have an offset for each instruction.
