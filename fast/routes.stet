// Finds which steps can be reached, and the jumps that lead to each, by looking only at the steps
// that jump, switch, return or trap. Each of those is the *exit* of a *run* of steps.
//
// One sweep goes through the runs in order, and leaves each that's been reached by its exit. A run
// that's only reached after the sweep has gone by is *revived*, and dealt with before it goes on.
part proofs/routes

import masks
import ../core/decoder { Step, arms_at, is_jump, is_label, leads_to, max_code_size }
import ../core/flow { is_among }
import ../core/stack_code { StackOp }
import ./rows { first_lanes, lanes, opcode, row_at }
import ./scanner { Scanner }

// This replaces the opcode of a step that no path reaches.
pub const dead = u8(StackOp.all.size)

// The jumps that lead to a step are summed up in these bits. A switch counts as one jump to each of
// its arms.
pub const from_before: u8 = 1   // At least one of them is from an earlier step.
pub const many_or_back: u8 = 2  // There are several, or one of them goes backward.
pub const has_snapshot: u8 = 4  // The emitter has saved the stack that one of them leaves.

const not_entered = u32.max_value()

// `entries` is reset a whole vector at a time, which is quicker than stopping exactly at its end.
// So it has room for this many more.
const entries_per_vector = 16

// These size the lists at first. Ten steps seldom make more than one run, though a short function
// may have a few extra. A function with many runs is rare, so it's left to make its own room.
const steps_per_run = 10
const few_runs = 16
const many_runs = 200

pub data Jump { step: u32, target: u32 }

// An exit that isn't a jump is given the first step as its target, since that's reached anyway.
data Exit { step: u32, target: u32, target_run: u32, opcode: u8 }

pub type Routes {
  // There's one for each step, and room to read two rows more.
  pub ways_in: List<u8> = [],

  // The jumps that can be reached, in no particular order.
  jumps: List<Jump> = [],
  jump_count: Size = 0,

  // For each row of steps, which of them are exits, and the run of the first.
  rows: List<ExitRow> = [],

  // For each run, its exit and the first of its steps that's been reached.
  exits: List<Exit> = [],
  entries: List<u32> = [],
  run_count: Size = 0,

  // The revived runs that have yet to be left.
  revived: List<u32> = [],

  // This is for the proof, and says which runs have been left.
  done: ProofOnly<List<Bool>> = proof_only([]),
}

data ExitRow { exits: u64, first_run: Size }

// It starts with room for typical code with this many steps, and grows if it has to.
pub fn Routes.new(step_count: Size = 0) -> Routes {
  proved require step_count <= max_code_size
  claim never panics
  claim result.is_ready()

  var routes = Routes {}
  routes.make_room_for_rows(step_count / lanes + 1)
  routes.make_room_for_runs(min(step_count / steps_per_run, many_runs) + few_runs)
  routes
}

fn Routes.make_room_for_rows(edit self, count: Size) {
  @rows.grow_to(count, ExitRow { exits: 0, first_run: 0 })
  @ways_in.grow_to((count + 2) * lanes, 0)
}

fn Routes.make_room_for_runs(edit self, count: Size) {
  @exits.grow_to(count, Exit { step: 0, target: 0, target_run: 0, opcode: 0 })
  @jumps.grow_to(count, Jump { step: 0, target: 0 })
  @entries.grow_to(count + entries_per_vector, 0)
}

pub fn Routes.jumps_taken(self) -> [Jump] {
  proved require @jump_count <= @jumps.size

  @jumps[..@jump_count]
}

// Also marks the steps that are dead. Returns false if a jump has a bad target, a path runs off the
// end, or a dead step calls a function that isn't there.
pub simd fn Routes.trace(
  edit self,
  edit scanner: Scanner,
  function_count: Size,
  code: ProofOnly<[u8]>,
  steps: ProofOnly<[Step]>,
) -> Bool {
  proved require @is_ready() and shows(scanner, steps) and scanner.shows_arms(code, steps)
  claim never panics
  claim terminates
  claim @is_ready() and scanner.is_ready()
  claim if result {
    has_marked(old scanner, scanner, steps, function_count)
      and is_routed(code, steps, scanner.opcodes, @ways_in)
      and @lists_live_jumps(steps, scanner.opcodes)
      and @ways_in.size >= steps.size + 2 * lanes
  }

  // The trap after the last step is an exit too, which no path may fall into or jump to.
  run_count = @find_exits(scanner, steps)
  if not @find_targets(scanner, steps) { return false }

  @run_count = run_count
  gaps = @sweep(scanner, code, steps)
  (exits, entries) = (@exits[..run_count], @entries[..=run_count])
  if entries[run_count - 1] != not_entered { return false }

  // That trap is always a gap. If it's the only one, no step is dead.
  if gaps == 1 and exits[run_count - 2].step == scanner.step_count - 1 {
    prove every index in 0..steps.size {
      run_at(steps, index) < run_count and entries[run_at(steps, index)] <= index
    } by {
      step_is_in_its_run(steps, exits, index)
    }
  } else if not mark_dead(exits, entries, edit scanner, function_count, steps) {
    return false
  }

  proof runs_show_routes(
    code, steps, exits, @done, entries, @ways_in, @jumps, @jump_count, scanner.opcodes,
  )
  true
}

// Leaves every run that a path reaches. Returns the number of *gaps*, which are the runs that
// hadn't been entered at their start when it came to them.
inline fn Routes.sweep(
  edit self,
  scanner: Scanner,
  code: ProofOnly<[u8]>,
  steps: ProofOnly<[Step]>,
) -> Int {
  spec exits = (old self).run_exits()
  proved require @is_ready() and @has_runs(scanner, code, steps) and steps.size <= max_code_size
  proved require every step in 0..steps.size + 2 { @ways_in.get(step) == 0 }
  proved require @entries[0] == 0
    and every run in 1..@run_count + 1 { @entries[run] == not_entered }
  claim never panics
  claim terminates
  claim @keeps_sizes(old self) and @has_left(code, steps) and @has_caught_up(@run_count)
  claim @revived.is_empty() and (result != 1 or has_no_early_gap(exits, @run_entries(), @run_count))

  proof exits_end_runs(steps, exits)
  @jump_count = 0
  @revived.clear()
  @done = proof_only(range_list(0, @run_count).map(_ => false))
  var start: u32 = 0, gaps = 0
  for run in 0..@run_count {
    invariant @keeps_sizes(old self) and @has_left(code, steps)
    invariant @has_caught_up(run) and @revived.is_empty()
    invariant start == start_of(exits, run) and 0 <= gaps <= run
    invariant gaps > 0 or every earlier in 0..run { @entries[earlier] == start_of(exits, earlier) }
    invariant gaps > 1 or has_no_early_gap(exits, @run_entries(), run)

    exit = @exits[run]
    gaps += Int(@entries[run] != start)
    start = exit.step + 1
    if @entries[run] == not_entered { continue }
    if exit.is_switch() {
      @leave_by_switch(scanner, run, run + 1, code, steps)
      @catch_up(scanner, run + 1, code, steps)
      continue
    }

    // This is the usual way into a loop whose test is at the bottom.
    if (exit.target_run < run) & (@entries[exit.target_run] == not_entered) {
      @entries[exit.target_run] = exit.target
      @revived.push(exit.target_run)
      @catch_up(scanner, run, code, steps)
    }

    @leave(run, exit, code, steps)
  }

  gaps
}

// Returns false if a jump leads neither to the start of a step nor to the end of the code.
inline fn Routes.find_targets(edit self, scanner: Scanner, steps: ProofOnly<[Step]>) -> Bool {
  spec run_count = run_at(steps, steps.size) + 1
  proved require shows(scanner, steps)
    and @exits.size >= run_count
    and @rows.size > steps.size / lanes
  proved require every index in 0..steps.size / lanes + 1 { is_row(steps, index, @rows[index]) }
  claim never panics
  claim terminates
  claim @exits.size == old @exits.size
  claim if result {
    are_exits(steps, @exits[..run_count]) and has_marked(scanner, scanner, steps, 0)
  }

  size = scanner.offsets[scanner.step_count]
  rows = @rows[..=scanner.step_count / lanes]
  edit exits = @exits[..]
  var run: Size = 0
  for index, row in rows {
    invariant run == run_at(steps, index * lanes) <= run_count
      and every earlier in 0..run { is_exit_of(steps, earlier, exits[earlier]) }
    invariant every step in 0..index * lanes { has_good_target(scanner, steps, step) }

    base = u32(index * lanes)
    (opcodes, operands) = (scanner.opcodes[base..][..lanes], scanner.operands[base..][..lanes])
    var left = row.exits
    spec var from = 0
    while left != 0 {
      invariant 0 <= from <= lanes and every lane in 0..lanes {
        has_bit(left, lane) == (lane >= from and has_bit(row.exits, lane))
      }

      invariant run == run_at(steps, base + from) <= run_count
        and every earlier in 0..run { is_exit_of(steps, earlier, exits[earlier]) }
      invariant every step in 0..base + from { has_good_target(scanner, steps, step) }
      decreases lanes - from

      lane = masks.first_set_bit(left)
      prove every step in base + from..base + lane {
        not has_bit(left, step - base) and not is_exit(steps, step)
      }

      proof no_exits_between(steps, base + from, base + lane)
      spec from = lane + 1
      left = masks.clear_first_set_bit(left)
      offset = if opcodes[lane] == opcode(:switch) { 0 } else { operands[lane] }
      if offset > size { return false }
      target = scanner.step_at(offset) else return false
      exits[run] = Exit {
        step: base | u32(lane),
        target,
        target_run: run_of(rows, target, steps),
        opcode: opcodes[lane],
      }

      prove exits[run].step == base + lane and is_exit_of(steps, run, exits[run])
      run += 1
    }

    prove every step in base + from..base + lanes {
      not has_bit(left, step - base) and not is_exit(steps, step)
    }

    proof no_exits_between(steps, base + from, base + lanes)
  }

  true
}

// Returns the number of runs.
inline fn Routes.find_exits(edit self, scanner: Scanner, steps: ProofOnly<[Step]>) -> Size {
  proved require @is_ready() and shows(scanner, steps)
  claim never panics
  claim @is_ready()
    and result == run_at(steps, steps.size) + 1 <= @exits.size
    and @rows.size > steps.size / lanes
  claim every index in 0..steps.size / lanes + 1 { is_row(steps, index, @rows[index]) }
  claim every step in 0..steps.size + 2 { @ways_in[step] == 0 }
  claim @entries[0] == 0 and every run in 1..result + 1 { @entries[run] == not_entered }

  end = scanner.step_count
  row_count = end / lanes + 1
  if row_count > @rows.size { @make_room_for_rows(row_count) }

  var run_count: Size = 0
  for row in 0..row_count {
    invariant run_count == run_at(steps, row * lanes)
      and every index in 0..row { is_row(steps, index, @rows[index]) }
    invariant row == 0 or every step in 0..(row + 1) * lanes { @ways_in[step] == 0 }

    opcodes = row_at(scanner.opcodes, row * lanes)
    exits = masks.bitmask_x64(lane => opcodes[lane] >= opcode(:jump))
      & masks.bitmask_x64(lane => opcodes[lane] != opcode(:call))
      & first_lanes(end + 1 - row * lanes)

    @rows[row] = ExitRow { exits, first_run: run_count }
    proof row_counts_runs(steps, row, @rows[row])
    @ways_in[row * lanes..][..2 * lanes].fill(0)
    run_count += exits.count_ones()
  }

  proof no_exits_between(steps, end + 1, row_count * lanes)
  if run_count > @exits.size { @make_room_for_runs(run_count) }
  for vector in 0..run_count / entries_per_vector + 1 {
    @entries[entries_per_vector * vector..][..entries_per_vector].fill(not_entered)
  }

  @entries[0] = 0
  run_count
}

inline fn run_of(rows: [ExitRow], step: u32, steps: ProofOnly<[Step]>) -> u32 {
  proved require rows.get(step / lanes) is some(row) and is_row(steps, step / lanes, row)
  claim never panics
  claim result == run_at(steps, step)

  row = rows[step / lanes]
  proof bits_count_runs(steps, step / lanes, row, step % lanes)
  u32(row.first_run + (row.exits & ((u64(1) << (step % lanes)) - 1)).count_ones())
}

// Claims use `Exit.jumps` and `Exit.branches` in place of these two, for an importer's sake.
inline fn Exit.is_jump(self) -> Bool { @opcode <= opcode(:jump_unless) }

inline fn Exit.is_branch(self) -> Bool {
  (@opcode == opcode(:jump_if)) | (@opcode == opcode(:jump_unless))
}

inline fn Exit.is_switch(self) -> Bool { @opcode == opcode(:switch) }

// Records the ways out of a run that doesn't end in a switch. Exits are hard to predict, so it
// treats them all alike.
inline fn Routes.leave(
  edit self,
  run: Size,
  exit: Exit,
  code: ProofOnly<[u8]>,
  steps: ProofOnly<[Step]>,
) {
  proved require @has_left(code, steps) and @can_leave(run) and @exits[run] == exit
  proved require exit.opcode != Int(StackOp.switch)
  claim never panics
  claim @keeps_sizes(old self) and @done == (old @done).with_item_at(run, true)
  claim @has_left(code, steps)
  claim only_enters(old @entries, @entries) and every other, entry in @entries {
    entry == (old @entries)[other]
      or other == exit.target_run
      or (exit.branches() and other == run + 1)
  }

  spec exits = @run_exits()
  @done = proof_only(@done.with_item_at(run, true))

  // Only a branch enters the next run. An `if` here would be compiled as a jump, and mispredicted.
  unless_branch = not_entered * u32(not exit.is_branch())
  edit next = @entries[run + 1]
  next = min(next, (exit.step + 1) | unless_branch)
  edit entry = @entries[exit.target_run]
  entry = min(entry, exit.target)

  // A first forward jump sets from_before, and any other jump sets many_or_back.
  edit ways = @ways_in[exit.target]
  way = (many_or_back >> Int(exit.target > exit.step)) | ((ways & from_before) << 1)
  ways |= way & (0 -% u8(exit.is_jump()))
  prove has_ways(exits, @done, @ways_in, code, steps) by {
    (was, now) = ((old @ways_in)[exit.target], @ways_in[exit.target])
    prove if exit.jumps() { has_gained_way(was, now, exit.target > exit.step) } else { now == was }

    ways_are_added(exits, old @done, old @ways_in, @ways_in, code, steps, run)
  }

  prove has_entered_arms(exits, @done, @run_entries(), code, steps)

  @jumps[@jump_count] = Jump { step: exit.step, target: exit.target }
  prove has_jumps(exits, @done, @jumps, @jump_count + Int(exit.jumps()))
  @jump_count += Int(exit.is_jump())
}

// Records the ways out of a run that ends in a switch. `swept` is the number of runs that the sweep
// has gone by.
fn Routes.leave_by_switch(
  edit self,
  scanner: Scanner,
  run: Size,
  swept: Size,
  code: ProofOnly<[u8]>,
  steps: ProofOnly<[Step]>,
) {
  proved require @has_runs(scanner, code, steps) and @has_left(code, steps) and @can_leave(run)
  proved require @exits[run].opcode == Int(StackOp.switch)
  proved require has_caught_up(@done.with_item_at(run, true), @run_entries(), swept, @revived)
  claim never panics
  claim @keeps_sizes(old self) and @done == (old @done).with_item_at(run, true)
  claim @has_left(code, steps) and @has_caught_up(swept) and only_enters(old @entries, @entries)

  @done = proof_only(@done.with_item_at(run, true))
  switch = @exits[run].step
  arms = scanner.arms_of(switch, code, steps)
  add_ways(switch, arms, edit @ways_in)
  @enter_arms(arms, swept, steps)
  proof switch_has_left(
    @run_exits(),
    old @done,
    (old self).run_entries(),
    @run_entries(),
    old @ways_in,
    @ways_in,
    @jumps,
    @jump_count,
    code,
    steps,
    run,
    arms,
  )
}

// Enters the runs of a switch's arms, and revives those that need it.
inline fn Routes.enter_arms(edit self, arms: [u32], swept: Size, steps: ProofOnly<[Step]>) {
  proved require @has_lists() and @done.size == @run_count and @has_caught_up(swept)
  proved require are_exits(steps, @run_exits()) and are_rows(steps, @rows)
  proved require every run, is_done in @done { not is_done or @entries[run] != not_entered }
  proved require steps.size <= max_code_size and every arm in arms { arm <= steps.size }
  claim never panics
  claim only_enters(old @entries, @entries) and @has_caught_up(swept)
  claim every arm in arms {
    @run_entries().get(run_at(steps, arm)) is some(entry) and entry <= arm
  }

  claim enters_within_runs(@run_exits(), (old self).run_entries(), @run_entries())

  for arm in arms {
    run = run_of(@rows, arm, steps)
    if run < swept and @entries[run] == not_entered { @revived.push(run) }
    @entries[run] = min(@entries[run], arm)
  }
}

// A switch is one way into each of its arms, however many entries name it. So the arms that have
// another way in are dealt with first.
fn add_ways(switch: u32, arms: [u32], edit ways_in: [u8]) {
  proved require every arm in arms { arm < ways_in.size }
  claim never panics
  claim every step, way in old ways_in {
    if is_among(arms, arms.size, step) {
      has_gained_way(way, ways_in[step], step > switch)
    } else {
      ways_in[step] == way
    }
  }

  for place, arm in arms {
    invariant every step, way in old ways_in {
      ways_in[step]
        == if is_among(arms, place, step) and (way != 0 or step <= switch) {
          way | many_or_back
        } else {
          way
        }
    }

    if ways_in[arm] != 0 or arm <= switch { ways_in[arm] |= many_or_back }
  }

  spec joined = ways_in
  for place, arm in arms {
    invariant every step, way in joined {
      ways_in[step]
        == if is_among(arms, place, step) and step > switch { way | from_before } else { way }
    }

    if arm > switch { ways_in[arm] |= from_before }
  }
}

// Leaves the revived runs, and any more that they revive among those that the sweep has gone by.
fn Routes.catch_up(
  edit self,
  scanner: Scanner,
  swept: Size,
  code: ProofOnly<[u8]>,
  steps: ProofOnly<[Step]>,
) {
  proved require @has_runs(scanner, code, steps) and @has_left(code, steps)
  proved require swept <= @run_count and @has_caught_up(swept)
  claim never panics
  claim terminates
  claim @keeps_sizes(old self) and @has_left(code, steps) and only_enters(old @entries, @entries)
  claim @has_caught_up(swept) and @revived.is_empty()

  while @revived.pop() is some(run) {
    invariant @keeps_sizes(old self) and @has_left(code, steps) and @has_caught_up(swept)
    decreases @done.size - @done.count_of(true)

    exit = @exits[run]
    if exit.is_switch() {
      @leave_by_switch(scanner, run, swept, code, steps)
      continue
    }

    if exit.is_branch() and run + 1 < swept and @entries[run + 1] == not_entered {
      @entries[run + 1] = exit.step + 1
      @revived.push(run + 1)
    }

    if exit.target_run < swept and @entries[exit.target_run] == not_entered {
      @revived.push(exit.target_run)
    }

    @leave(run, exit, code, steps)
  }
}

// A dead step loses its operand too, which the emitter could otherwise mistake for a register.
fn mark_dead(
  exits: [Exit],
  entries: [u32],
  edit scanner: Scanner,
  function_count: Size,
  steps: ProofOnly<[Step]>,
) -> Bool {
  proved require are_exits(steps, exits)
    and are_runs(exits, steps.size)
    and entries.size > exits.size
  proved require scanner.is_ready() and scanner.opcodes.size > steps.size
  claim never panics
  claim marks_only(old scanner, scanner, function_count)
  claim if result {
    marks_dead(steps, entries, old scanner.opcodes, scanner.opcodes, steps.size + 1)
  }

  var start: Size = 0
  for run, exit in exits {
    invariant start == start_of(exits, run) and marks_only(old scanner, scanner, function_count)
    invariant marks_dead(steps, entries, old scanner.opcodes, scanner.opcodes, start)

    if entries[run] != start {
      for step in start..min(Int(entries[run]), Int(exit.step) + 1) {
        if scanner.opcodes[step] == opcode(:call) and scanner.operands[step] >= function_count {
          return false
        }

        (scanner.opcodes[step], scanner.operands[step]) = (dead, 0)
      }
    }

    start = Int(exit.step) + 1
  }

  true
}
