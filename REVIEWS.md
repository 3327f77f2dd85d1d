# Reviews

## 2027-01-07, at 14f39d4
**I found no bug in the code.** README.md's figures for memory were too low, as the first gap below says.

### What I tried
- 60,000 random modules, some damaged, against a checker and two interpreters that I wrote separately. They had stacks around 32 deep, 65,535 locals, 255 arguments, switches, dead jumps to the end, circles of jumps and constants that look like opcodes. Each refusal, each run and each jump that was passed over agreed. So did the two translators, with AVX-512 and with AVX2.
- Every series of five from 18 instructions and labels, at the start of a function and across a 64-step boundary. The two translators agreed on all 5 million. The project's audit also passed on 500 of my modules.
- 17 hostile shapes at two sizes, such as colliding constants, a shuffled chain of jumps and small functions after a large one, and two functions of 64 MiB. All took time in proportion to their size, and at most about 200 ns a byte.
- The application's load, against the build from before jumps were passed over. The medians were at most 6% longer, with or without switches, on one core or four.
- `stet add` from a new project, README.md's examples, a copy of the demo's interpreter, the largest switch, and odd text for `assemble`.

### Gaps for the owner to decide
1. **A crafted module can use up a loader's memory, since there's no limit.** README.md said that code made of 255-argument calls takes about 200 bytes for each byte, but it can take 430. Push 25,500 values, and then switch to 30,000 arms that each make 100 such calls and return. That's 15 MB of valid code, and the program peaked at 6.5 GB. At 64 MiB it would need about 29 GB, which I didn't run. Arms that take 16 swapped pairs to a join took 230 bytes for each byte, against the 160 that it gave. A 64 MiB function of `neg`s took 7 GB instead of 4 when it ended with a stack deeper than 32. I've corrected README.md. Should `translate` have a limit of its own?
2. **`store_switch` doesn't check that the switch it replaces had as many entries.** In README.md's example, passing three entries instead of two silently overwrites the first arm. `translate` refused that code as `bad_target`, but only because the damage happened to make it invalid. Just a comment in the source gave the rule, and now README.md does too. Should it panic?
3. **A jump that needs a copy isn't passed over,** which is NOTES.md's first open question. In `get 0; jump_if a; push 2; jump j; a:; push 1; jump j; j:; ret`, a run for 1 takes 4 dispatches, even if `j` drops the value. Its results are right, and I'd leave it.
