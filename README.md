# regcode
This package is for the author of an interpreter. Stack bytecode is easy to generate, but an interpreter spends much of its time pushing and popping. `regcode.translate` turns it into register bytecode, where each instruction names its operands, so pushes, pops and shuffles become no instructions at all. A compiler's typical code comes out with less than half as many instructions.

It also checks the bytecode, and refuses any that's bad. It takes linear time, and translates 40 MB in under half a second, so you can call it whenever a module loads.

## Translate a module and run it
Add the package with `stet add PATH/TO/regcode vm/regcode`. That takes a few minutes, because Stet proves again that the package can't panic.

A module is a list of functions. This program translates a module of one, and runs the result in a small interpreter:

```stet
import vm/regcode { Instruction, RegisterFunction, StackFunction, assemble }

fn main() {
  // This is x++ * 3. The old x is still on the stack when x is overwritten.
  code = assemble("get 0; dup; push 1; add; set 0; push 3; mul; ret")
  functions = regcode.translate([StackFunction { parameter_count: 1, local_count: 1, code }])

  function = functions[0]
  for address, instruction in function.instructions {
    Console.print("{function.describe(instruction)}, from offset {function.offsets[address]}")
  }

  Console.print("For 14, it returns {run(function, [14])}.")
}

fn run(function: RegisterFunction, arguments: [Int]) -> Int {
  // A call's registers are its locals, which begin with the arguments, then its constants, and
  // then its temporaries.
  var registers = List.filled(function.register_count, 0)
  registers[..arguments.size].copy_from(arguments)
  registers[function.local_count..function.first_temporary()].copy_from(function.constants)

  var next = 0
  loop {
    Instruction { op, a, b, c } = function.instructions[next]
    next += 1
    match op {
      :move => registers[a] = registers[b]
      :add => registers[a] = registers[b] +% registers[c]
      :mul => registers[a] = registers[b] *% registers[c]
      :ret => return registers[b]
      else => panic("this example doesn't run {op.name}")
    }
  }
}
```
```text
t0 = move l0, from offset 7
l0 = add t0 #1, from offset 6
t0 = mul t0 #3, from offset 12
ret t0, from offset 13
For 14, it returns 42.
```

Eight stack instructions have become four. `l0` is a local, `t0` is a temporary and `#1` is a constant. Each instruction has the offset in the stack code that it came from, which you can report in a trap or a stack trace. If the code is bad, `translate` fails with a `BadCode` that names the function, the offset and the problem.

The package doesn't run code itself. demo/register_machine.stet is a whole interpreter, with jumps, switches and calls, which you can copy with demo/runtime.stet as a start for your own. In this repository, `stet run demo/main.stet` runs a small module before and after translation.

## Where to read more
[REFERENCE.md](REFERENCE.md) has the rest of what you need:

- [What goes in](REFERENCE.md#what-goes-in) lists the stack instructions, and shows how a compiler writes them.
- [What comes out](REFERENCE.md#what-comes-out) describes frames, calls and switches. Read it if your interpreter counts fuel or checks for interrupts, since a branch that led forward may now lead backward.
- [Loading code that you don't trust](REFERENCE.md#loading-code-that-you-dont-trust) shows a loader that can't panic, and how to limit its memory. `translate` has no limit of its own, and a crafted module can take hundreds of times its size.
- [Speed](REFERENCE.md#speed) gives measured times, and shows how to make calls cheap.
- [Helpers that can panic](REFERENCE.md#helpers-that-can-panic) lists the mistakes that are checked on every call.

## What's proved
The package has a fast translator in fast/, which leaves bad and unusual functions to a plain one in core/. These hold for every module, whichever of them takes each function.

- **`translate` never panics or hangs.** `stet add` mentions five loops that may not end, but they're proved to.
- **It refuses bad code, and only that.** A refusal names a problem that the function really has at that offset, and the functions before it have none.
- **A function does the same after translation,** for any arguments. It does the same arithmetic, loads, stores and calls, in the same order and with the same operands, and ends with the same `ret` or `trap`. Each branch goes the same way, each switch takes the same arm, and an endless loop stays endless. So a value that's pushed from a local keeps its old contents, and the code after a join finds each value by whichever path it came.
- **It runs the same jumps,** except that it may pass over plain ones that come straight after a switch or a jump that's taken. That changes nothing but targets, and no target is left at a plain `jump` unless that jump leads to itself.
- **The output stays inside its frame and its code.** It never writes a constant or runs off the end. Each call names a function of the module, and passes as many arguments as that takes.
- **Each offset is the start of a stack instruction.** It's exactly the right one for arithmetic, loads, stores, calls, jumps, switches, `ret` and `trap`, whenever they run. For a comparison or a `move`, it's only proved to be an instruction of a fitting kind.
- **The output grows in proportion.** For each byte of code, there are at most 35 instructions, 52 entries of `arguments`, one constant and a quarter of an entry of `targets`. Besides its locals, a frame has at most 15 registers for each byte, and 33 more.

The helpers have proofs too. What you write with `append_to`, `append_switch` or `store_switch` reads back as you gave it, and `store_switch` changes only the targets of the switch at that offset, or of what looks like one. That there is one is checked on every call. `for_constant` chooses a push that can hold its number, `target_for` returns the right entry or the default, and `assemble` never panics.

The proofs have limits:

- They're about the machines and the faults that rules/ defines, so read that folder to see exactly what's promised. It shares `is_taken` and the two tables of operations with core/.
- They're about one call at a time. Your interpreter has to set up each frame as the example does, though it needn't clear the temporaries. It has to give each operation the meaning that it has in your stack code, and its comparisons have to be signed and give 1 or 0.
- They assume that there's enough memory, and that the compiler and the standard library are right, including its parallel loops and vector instructions.

To read the proofs, start with proofs/trail.stet.

## What's only tested
An audit in tests/ checks these on random modules, on damaged ones, and on short series of shuffles, assignments, branches and switches:

- Pushes, pops and shuffles make no instructions. Each `move` has one of the three reasons that REFERENCE.md gives, and the offset of the instruction that needed it.
- Each instruction that does work appears once, at its own offset.
- No path reads a temporary before it's written, and there are at most twice as many temporaries as the stack's greatest depth. Equal constants share a register.
- A debugger or a trap would find the same locals as in the stack code. At each jump to a join, the value at depth i is in temporary i.
- A run passes over exactly the jumps that it should.
- If a function has several faults, the one that's reported is the one that NOTES.md says.

Other tests check these:

- The two translators give identical output, and a dead jump to the end gives the same output as it would with a `trap` there.
- Translation takes linear time, even for the largest function and for shapes that would take a simpler translator quadratic time. None of those makes more than 4 instructions a byte.
- A large application takes at most half as long again to load with a switch in every tenth function. Passing over jumps adds at most a tenth.
- The demo's two interpreters agree. In both, a switch with 65,535 entries takes at most twice as long as one with 4. In the register interpreter, a call takes at most twice as long with 10,000 constants as with 10.
- A caller's memory limit stops a crafted module, and later loads still work.
- `assemble` and `listing` read and write the right text.
- A new program can import the package, prove it and say `must not panic`. slow/newcomer.sh checks that, and runs the whole programs on this page and in REFERENCE.md.
