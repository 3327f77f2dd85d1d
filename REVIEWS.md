# Reviews

## 2027-01-07, at 14f39d4
**I found no bug in the code.** README.md's figures for memory were too low, as the first gap below says.

### What I tried
- 60,000 random modules, some damaged, against a checker and two interpreters that I wrote separately. They had stacks around 32 deep, 65,535 locals, 255 arguments, switches, dead jumps to the end, circles of jumps and constants that look like opcodes. Each refusal, each run and each jump that was passed over agreed. So did the two translators, with AVX-512 and with AVX2.
- Every series of five from 18 instructions and labels, at the start of a function and across a 64-step boundary. The two translators agreed on all 5 million. The project's audit also passed on 500 of my modules.
- 17 hostile shapes at two sizes, such as colliding constants, a shuffled chain of jumps and small functions after a large one, and two functions of 64 MiB. All took time in proportion to their size, and at most about 200 ns a byte.
- The application's load, against the build from before jumps were passed over. The medians were at most 6% longer, with or without switches, on one core or four.
- `stet add` from a new project, README.md's examples, a copy of the demo's interpreter, the largest switch, and odd text for `assemble`.

### Gaps for the owner to decide
1. **A crafted module can use up a loader's memory, since there's no limit.** README.md said that code made of 255-argument calls takes about 200 bytes for each byte, but it can take 430. Push 25,500 values, and then switch to 30,000 arms that each make 100 such calls and return. That's 15 MB of valid code, and the program peaked at 6.5 GB. At 64 MiB it would need about 29 GB, which I didn't run. Arms that take 16 swapped pairs to a join took 230 bytes for each byte, against the 160 that it gave. A 64 MiB function of `neg`s took 7 GB instead of 4 when it ended with a stack deeper than 32. I've corrected README.md. Should `translate` have a limit of its own?
2. **`store_switch` doesn't check that the switch it replaces had as many entries.** In README.md's example, passing three entries instead of two silently overwrites the first arm. `translate` refused that code as `bad_target`, but only because the damage happened to make it invalid. Just a comment in the source gave the rule, and now README.md does too. Should it panic?
3. **A jump that needs a copy isn't passed over,** which is NOTES.md's first open question. In `get 0; jump_if a; push 2; jump j; a:; push 1; jump j; j:; ret`, a run for 1 takes 4 dispatches, even if `j` drops the value. Its results are right, and I'd leave it.

## 2027-01-07, at a187385
This second review looked where the first didn't. **I found one bug, in importing the package.** I found no wrong translation.

### Bug
1. **A program that imports the package fails `stet prove --thorough` and `stet release --thorough`.**
   - **Input.** With an empty `STET_CACHE`, run `stet new . tool`, remove the starter's sample and its tests, and make README.md's first example src/main.stet. Run `stet add PATH/TO/regcode vm/regcode`, `stet release`, and then `stet prove --thorough`.
   - **Right answer.** It passes. SPEC.md asks for a package that other programs import, and that command is the first half of this project's own gate. The caller has no claims of its own, and the failures are in code that it didn't write.
   - **What happened.** After 84 s it exits with 3: `NOT READY: it compiles, but 2 claims aren't proved (deps/vm.regcode/fast/constant_pool.stet:40, deps/vm.regcode/fast/emitter.stet:644)`. `stet release --thorough` fails on the same two and releases nothing, even after `stet prove deps` has passed. So does `stet release --fresh` straight after `stet add`.
   - **What still works.** In the caller, `stet run`, `stet build`, `stet prove deps`, and a plain `stet prove` or `stet release` pass. So does a plain release of a clone that has the caller's proofs/found/, with an empty cache. In this repository, `stet prove --thorough --fresh` and `stet release` pass, so the gate doesn't see it. I didn't work out whether the package or the toolchain is at fault.

### Gaps for the owner to decide
1. **A program that says `must not panic` can't release a call of `translate`,** although README.md says that it never panics. With that line, and a `main` that only translates one `trap` and prints the result's size, a plain `stet release` fails with "`translate` may panic". With `--thorough` it meets the bug above. Nor could `stet prove` show that `target_for`, `arguments_of` and `listing` are safe on what `translate` returned. Should such callers be supported?
2. **A caller can already limit memory,** which bears on the first review's first gap. Inside `tasks.isolated` with `tasks.Limits { memory: 256 << 20 }`, its crafted module was stopped in under 60 ms, and the program peaked at 435 MB instead of 6.5 GB. Limits on CPU time worked too, as did modules of several such functions, and later translations were right. README.md says "Nothing limits that". Should it recommend this?

### What else I tried
- **Known answers.** I compiled 10,000 random source programs, and worked out their answers from their syntax trees. They had loop counters on the stack, `break` inside expressions, `x++`, tuple assignments, short circuits, switches and extreme numbers. In 40,000 runs, both demo interpreters gave the right result, memory and trap offset.
- **Other builds.** Those modules and 10,000 damaged copies gave the same output or refusal with `--dev`, with `--min`, as JavaScript, as Wasm, and with `STET_CORES` at 1, 2, 3, 4 and 64. The Wasm build needs `--no-turbo-fast-api-calls` on node 22, which otherwise crashes, as it does on a program without this package. This kit can't build for arm64, a Mac or Windows, so those are untried.
- **Several callers at once,** from `parallel.map`, `cores.map`, `tasks.map` and `tasks.isolated`. All gave the same output as one caller.
- **Scale, at two sizes.** I tried 6.4 million one-byte functions, small functions that the fast translator declines after a large one, patterned constants in the plain translator's map, and `assemble` and `listing` on 800,000 labels. None was quadratic, and translation took at most about 250 ns a byte.
- **The rest.** The ticket's eight cases translate as it says. 70,000 callees and the demo's deepest call run correctly, and bench/main.stet bears out README.md's table.
