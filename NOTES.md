# Notes

## Open questions about the spec
None.

## Rules that must always hold
1. My function does the same after translation: the same result, memory writes, calls and traps,
   in the same order.
2. A value that I push from a local keeps its old contents, even if that local changes before the
   pop.
3. All paths into a join agree on where each value lives.
4. Every output instruction maps back to the exact offset of the instruction that it came from.
5. Pushes, pops and shuffles cost me no instructions. A value is copied only on the way to a join,
   before a remembered local is overwritten, or because I assigned it.
6. Bad bytecode is refused, with its function and offset. It never crashes my loader, or becomes
   code that reaches outside its frame.
7. Loading stays quick: time and output grow in proportion to the bytecode, whatever its shape, the
   sizes of its tables and the depth of its stack.
8. No accepted function can run off the end of its code.
9. In the demo's register interpreter, each call starts with its own arguments, the right constants
   and its other locals at 0, and disturbs no call that's still in progress.
10. A switch costs one dispatch, whatever its size, and takes the same arm as my stack code does for
    every 64-bit value. What one arm does to the stack or to a local makes no difference to what
    another finds.
11. Passing over a jump changes only the addresses that are jumped to. Every instruction keeps its
    place, its operation, its registers and its offset, and no run takes more dispatches for it.
12. Importing the package never leaves one of its claims unproved in my program.
13. Filling in a switch's targets changes no byte of my code but those targets.

## Other rules
- The stack machine is the invented one that README.md describes, with 64-bit integers, locals, a
  memory of words, jumps and calls.
- The package says `must not panic`, and a program that imports it can say so too.
- An assignment may need a `move`, as in `x = y`, `x = 5` or `x, y = f(), g()`.
- The target of a backward jump counts as a join, even if it has no other way in. So does that of a
  jump with more than 32 loose values, which are those pushed or shuffled since the last join.
- A switch counts as a jump in all of these rules, and each of its entries and its default is a
  target. Every target of a reached switch is reached, even if the value is a constant.
- A forward target that nothing but one switch leads to isn't a join, however many entries name it.
- A switch with no join among its targets, and at most 32 loose values below the one that it pops,
  makes no copies. Any other makes its copies once, before it chooses, and they have its offset.
- A switch whose count, entry or default is cut short is `truncated`, at the switch's offset.
- `translate` has no memory limit of its own. README.md shows how a caller sets one.
- Code that no path reaches is left out of the output. It still has to have valid opcodes, operands
  and jump targets, but its stack needn't balance. Its constants still get registers.
- A jump of any kind that no path reaches may lead to exactly the end of its function's code. The
  function translates just as it would with a `trap` added there, and about as quickly.
- A jump to the end that some path reaches is `bad_target`, at the jump's offset. So is a jump past
  the end, or into the middle of an instruction or a table, reached or not.
- One bad function fails the whole module, and the first such function is the one that's reported.
- If a function has several faults, a bad instruction is reported before a jump past the end or into
  an instruction, and the earliest of either. Then comes the first that's met on a path, going
  straight on at each branch. A jump to the end is one of those, and is met as soon as the path
  reaches it, before its condition is popped.
- Every target's depth is checked at the switch. Its paths are then followed in the order of its
  entries, with the default last, and a path stops at code that another way already leads to.
- A target that leads to a plain `jump`, with no work to do first, goes straight to where that jump
  leads, through any number of them. That's so for every kind of jump, forward and backward.
- Work is whatever makes an instruction. So pushes, drops, shuffles and `x = x` aren't work, while a
  copy, a conditional jump, a switch, a `ret`, a `trap` and an operation whose result is dropped are.
- A copy on the way to a join is work, as in `a:; push 1; jump join`, so the jump after it isn't
  passed over.
- In a circle of plain jumps, one leads to itself and the others lead to that one.
- A jump that's passed over stays in the output, and code that falls into it still runs it.
- Joins, copies and refusals go by the stack code's own targets, before any jump is passed over.
- Passing over jumps makes the bench's application take at most a tenth longer to load, with or
  without switches.
- An operation whose result is dropped still runs, since it may trap.
- Equal constants in a function share one register.
- In `assemble`'s text, a label is one word and a colon, and is a statement by itself. A switch needs
  1 to 65,536 labels, all of them known.
- With a 16-entry switch in one function of every ten, the bench's application takes at most half as
  long again to load.
- In both of the demo's interpreters, a switch's time doesn't grow with its number of entries.
- In the demo's register interpreter, a call's time doesn't grow with the callee's number of
  constants, whatever calls came before it. It pays for them only when it takes that function to
  more calls in progress at once than it has had in this run. A function that's never called costs
  nothing for its constants.
