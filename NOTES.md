# Notes

## Open questions about the spec
- **Is an assignment a copy?** SPEC.md allows copies "only at joins or before a remembered local is
  overwritten". `x = y` and `x = 5` can't run without a `move`, so that one is taken to be the
  program's own work. So is the `move` for a result that's assigned later, as in `x, y = f(), g()`.
- **May a jump copy values when its target has no other way in?** It does in two cases, so that
  translation stays one linear pass: when it goes backward, and when more than 32 values on the
  stack have been pushed or shuffled since the last join. Both are treated as joins. The first
  costs a copy each time round a loop whose test is at the bottom and leaves a local on the stack,
  and could be avoided by translating blocks in the order that they're reached. Without the second,
  the output could grow with the square of the input.
- **Should constants be in the frame?** They are, so that every operand is just a register. But each
  call copies them all, and a function with thousands can run slower than its stack code did. The
  alternative is operands that point into a table of constants, which changes every interpreter.
- **Should a jump that no path reaches be allowed to lead to the end of the code?** It's refused as a
  bad target. A simple compiler writes one for a final `if` whose arms both return, and has to add a
  `trap` after it. The alternative is to check only the targets of jumps that can be reached.
- **Should a module have a memory limit?** There's none but the 64 MiB for each function, and a
  crafted one of 16 MiB takes over 3 GB. The alternative is a limit that the caller passes in.
- **What is the stack machine?** SPEC.md leaves it to be invented. It has 64-bit integers, locals,
  a memory of words, jumps and calls.

## Rules that must always hold
1. My function does the same after translation: the same result, memory writes, calls and traps,
   in the same order.
2. A value that I push from a local keeps its old contents, even if that local changes before the
   pop.
3. All paths into a join agree on where each value lives.
4. Every output instruction maps back to the exact offset of the instruction that it came from.
5. Pushes, pops and shuffles cost me no instructions. A value is copied only on the way to a join,
   before a remembered local is overwritten, or because I assigned it.
6. Bad bytecode is refused, with its function and offset. It never crashes my loader, or becomes
   code that reaches outside its frame.
7. Loading stays quick: time and output grow in proportion to the bytecode, whatever its shape.

## Other rules
- Code that no path reaches is left out of the output. It still has to have valid opcodes, operands
  and jump targets, but its stack needn't balance. Its constants still get registers.
- One bad function fails the whole module, and the first such function is the one that's reported.
- If a function has several faults, a bad instruction is reported before a bad jump target, and the
  earliest of either. Then comes the first that's met on a path, going straight on at each branch.
- An operation whose result is dropped still runs, since it may trap.
- Equal constants in a function share one register.
- In `assemble`'s text, a label is one word and a colon, and is a statement by itself.
