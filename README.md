# regcode
Translates stack bytecode into three-operand register bytecode, so that an interpreter has fewer instructions to dispatch. It follows each function with a pretend stack that remembers where every value already lives, so pushes, pops and shuffles become no instructions at all. It also checks the bytecode, and takes linear time, so you can call it whenever a module loads.

Add the package with `stet add PATH/TO/regcode vm/regcode`, and then:

```stet
import vm/regcode { StackFunction, assemble }

fn main() {
  // This is x++ * 3. The old x is still on the stack when x is overwritten.
  code = assemble("get 0; dup; push 1; add; set 0; push 3; mul; ret")
  functions = regcode.translate([StackFunction { parameter_count: 1, local_count: 1, code }])
  Console.print(functions[0].listing())
}
```
```text
   0  t0 = move l0              @7
   1  l0 = add t0 #1            @6
   2  t0 = mul t0 #3            @12
   3  ret t0                    @13
```

`l0` is a local, `t0` a temporary and `#1` a constant. `@7` is the offset that the instruction came from.

`stet run demo/main.stet` runs a small module before and after translation. demo/register_machine.stet is a whole interpreter of the output, to copy as a start for your own.

## What goes in
`translate` takes a module's functions. Each has up to 255 parameters, which are the first of its up to 65,535 locals, and up to 64 MiB of code. The other locals start at 0, and a function returns one value. Values are signed 64-bit integers.

An instruction is a one-byte opcode and then its operand, if any, in little-endian order. A compiler writes one with `StackOp.get.append_to(edit code, 3)`. For examples and tests, `assemble` reads text, with labels such as `again:` and `push` for a constant of any size.

| Opcodes | Instructions | Operand | What they do |
|-|-|-|-|
| 0–2 | `push8` `push32` `push64` | i8, i32, i64 | Push a constant |
| 3–4 | `get` `set` | u16 | Push a local, or pop into one |
| 5–9 | `drop` `dup` `swap` `over` `rot` | | Shuffle, as in Forth |
| 10–19 | `add` `sub` `mul` `div` `rem` `bit_and` `bit_or` `bit_xor` `shl` `shr` | | Pop b, pop a, and push a *op* b |
| 20–25 | `eq` `ne` `lt` `le` `gt` `ge` | | The same, pushing 1 or 0 |
| 26–28 | `neg` `is_zero` `load` | | Replace the top value. `load` reads the word at that address |
| 29 | `store` | | Pop a value, pop an address, and write the word |
| 30–32 | `jump` `jump_if` `jump_unless` | u32 | Go to an offset in this function. The last two pop a condition, where 0 is false |
| 33 | `call` | u32 | Pop the arguments of the module's function at that position, last first, and push its result |
| 34–35 | `ret` `trap` | | Return the top value, or stop. Other values may be left on the stack |

The translator never evaluates anything, so overflow, division by zero and bad addresses are up to your interpreter. demo/stack_machine.stet wraps on the first, and traps on the others.

Bad code fails with `BadCode`, which has the function, the offset and the problem. That covers unknown or truncated instructions, missing locals and functions, jumps into the middle of an instruction, stack underflow, paths that meet with different depths, and paths that run off the end.

## What comes out
A `RegisterFunction` has a list of `Instruction { op, a, b, c }`, of 16 bytes each. `a` is the register that's written or the address that's jumped to, and `b` and `c` are the registers that are read. `op.shape` says which of them an operation uses.

- **Frames.** A frame has `register_count` registers: the locals, then the constants, then the temporaries. On entry, copy in the arguments and `constants`, and zero the other locals.
- **Calls.** `b` is the callee, and `arguments_of(instruction)` lists the registers to pass, wherever they are.
- **Copies.** A `move` appears in three places: on the way to a join, before a local is overwritten while the stack remembers it, and for your own `x = y` or `x = 5`. A result that's assigned goes straight to its local.
- **Joins.** Where paths meet, the value at depth i of the stack is in temporary i. The target of a backward jump always counts as a join. So does that of a forward jump with more than 32 values that were pushed or shuffled since the last join.
- **Branches.** A comparison that's followed by a conditional jump becomes one instruction, such as `jump_lt`.
- **Offsets.** `offsets[address]` is where an instruction came from, for traps and stack traces. A combined branch has the jump's offset. A `move` has that of the `set` or jump that needed it, or of the instruction that falls into the join. So offsets aren't always in order, as the example shows.

## Speed
`stet build bench/load.stet -o tmp/load && tmp/load` times the loading of a large application: 2,000 modules with 100,000 functions and 40 MB of bytecode, one call for each module. The times are from a shared cloud machine, and vary by about a fifth.

| | One core | Four cores |
|-|-:|-:|
| With AVX-512 | 290 ms | 135 ms |
| With AVX2 | 480 ms | 215 ms |

That peaks at about 240 MB, nearly all of which is the bytecode and the results. Freeing the results takes another 15 to 30 ms.

- **Cores.** A module of more than about 2 KB is shared among the idle cores, with the same output on any number. `STET_CORES=1` keeps a program to one. A function is never split, so one of 500 KB takes about 2 ms, and one of 64 MiB with an instruction in every byte takes about 2 seconds and 4 GB.
- **Two translators.** The one in fast/ works on 64 instructions at a time. It leaves some functions to the plain one in core/, which runs at about 60 MB/s on a core: bad ones, those with a stack deeper than 32, and a few shapes that a compiler seldom writes, such as results that are swapped just before a jump. A module of under 64 bytes goes straight to the plain one, and takes about 300 ns.

bench/main.stet times other kinds of module, and measures what the translation gains:

| | Stack code | Register code |
|-|-:|-:|
| Instructions in 10 MB of compiler-like code | 4,090,261 | 1,714,576 |
| A sieve up to 1,000,000, in the demo's interpreters | 70 ms | 27 ms |
| `fibonacci(32)`, where the calls take most of the time | 175 ms | 165 ms |

## What's proved, and what's tested
Three small parts are proved: an inverted branch is taken exactly when the original isn't, the plain translator's lookup of a jump's target never finds an instruction at another offset, and the push that's chosen for a constant can hold it.

The translation as a whole is only tested:
- Random modules, damaged ones, and every series of three from ten shuffles, assignments and branches run on both machines in step. At each instruction that does work, they must have the same offset, operands and locals, and at each jump to a join, the same stack. They must end with the same result or trap, and the same memory.
- In those modules, each instruction that does work appears once, and each `move` has one of the three reasons above.
- The output stays inside its frame and its code, and never writes a constant.
- The fast translator gives exactly the plain one's output, and a module gets exactly the plain one's refusal. They're compared on compiler-like, random and damaged code.
- test/large.stet times the largest function, and shapes that would take a simpler translator quadratic time. It also compares the two translators on the whole application, with real threads and vector instructions.

Indexes and sums in the translators that aren't proved safe are checked as they run.
