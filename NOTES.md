# Notes

## Open questions about the spec
None.

## Rules that must always hold
1. My function does the same after translation: the same result, memory writes, calls and traps,
   in the same order.
2. A value that I push from a local keeps its old contents, even if that local changes before the
   pop.
3. All paths into a join agree on where each value lives.
4. Every output instruction maps back to the exact offset of the instruction that it came from.
5. Pushes, pops and shuffles cost me no instructions. A value is copied only on the way to a join,
   before a remembered local is overwritten, or because I assigned it.
6. Bad bytecode is refused, with its function and offset. It never crashes my loader, or becomes
   code that reaches outside its frame.
7. Loading stays quick: time and output grow in proportion to the bytecode, whatever its shape, the
   sizes of its tables and the depth of its stack.
8. No accepted function can run off the end of its code.
9. In the demo's register interpreter, each call starts with its own arguments, the right constants
   and its other locals at 0, and disturbs no call that's still in progress.
10. A switch costs one dispatch, whatever its size, and takes the same arm as my stack code does for
    every 64-bit value. What one arm does to the stack or to a local makes no difference to what
    another finds.
11. Passing over a jump changes only the addresses that are jumped to. Every instruction keeps its
    place, its operation, its registers and its offset, and no run takes more dispatches for it.
12. Importing the package never leaves one of its claims unproved in my program.
13. Filling in a switch's targets changes no byte of my code but those targets.

## Other rules
These are the ones that SPEC.md, README.md and its second page, REFERENCE.md, don't give.

- Code that no path reaches is left out of the output. It still has to have valid opcodes, operands
  and jump targets, but its stack needn't balance. Its constants still get registers.
- A `bad_target` has the offset of the jump or the switch. So does `truncated`, for a switch whose
  count, entry or default is cut short.
- If a function has several faults, a bad instruction is reported before a jump past the end or into
  an instruction, and the earliest of either. Then comes the first that's met on a path.
  - A path goes straight on at each branch, and stops at code that another way already leads to.
  - A jump to the end is met as soon as the path reaches it, before its condition is popped.
  - Every target's depth is checked at the switch. Its paths are then followed in the order of its
    entries, with the default last.
- The value that a switch pops isn't one of the 32 that it may take along without a join.
- A jump is only passed over if there's no work before it, and work is whatever makes an
  instruction. So `x = x` isn't work, while the copy in `a:; push 1; jump join` is.
- In `assemble`'s text, a label is one word and a colon, and is a statement by itself. A switch needs
  1 to 65,536 labels, all of them known.
