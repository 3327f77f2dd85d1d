// Finds which steps can be reached, and the jumps that lead to each, by looking only at the steps
// that jump, switch, return or trap. Each of those is the *exit* of a *run* of steps.
part proofs/routes

import masks
import ../core/decoder { Step, arms_at, is_label, leads_to, max_code_size }
import ../core/flow { is_among }
import ../core/stack_code { StackFunction, StackOp }
import ./rows { first_lanes, lanes, opcode, row_at }
import ./scanner { Scanner }

// This replaces the opcode of a step that no path reaches.
pub const dead = u8(StackOp.all.size)

// The jumps that lead to a step are summed up in these bits. A switch counts as one jump to each of
// its arms.
pub const from_before: u8 = 1   // At least one of them is from an earlier step.
pub const many_or_back: u8 = 2  // There are several, or one of them goes backward.
pub const has_snapshot: u8 = 4  // The emitter has saved the stack that one of them leaves.

const not_entered = u32.max_value()

pub data Jump { step: u32, target: u32 }

// An exit that isn't a jump is given the first step as its target, since that's reached anyway.
data Exit { step: u32, target: u32, target_run: u32, opcode: u8 }

pub type Routes {
  // There's one for each step, and room to read two rows more.
  pub ways_in: List<u8> = [],

  // The jumps that can be reached, in no particular order.
  jumps: List<Jump> = [],
  jump_count: Size = 0,

  // For each row of steps, which of them are exits, and the run of the first.
  rows: List<ExitRow> = [],

  // For each run, its exit and the first of its steps that's been reached.
  exits: List<Exit> = [],
  entries: List<u32> = [],

  // Runs that a backward jump or a switch has just reached, after they were passed over.
  revived: List<u32> = [],
}

data ExitRow { exits: u64, first_run: Size }

// It starts with room for typical code with this many steps, and grows if it has to.
pub fn Routes.new(step_count: Size = 0) -> Routes {
  proved require step_count <= max_code_size
  claim never panics
  claim result.is_ready()

  var routes = Routes {}
  routes.make_room_for_rows((step_count >> 6) + 1)
  routes.make_room_for_runs(min(step_count / 10, 200) + 16)
  routes
}

fn Routes.make_room_for_rows(edit self, count: Size) {
  @rows.grow_to(count, ExitRow { exits: 0, first_run: 0 })
  @ways_in.grow_to((count + 2) * lanes, 0)
}

fn Routes.make_room_for_runs(edit self, count: Size) {
  @exits.grow_to(count, Exit { step: 0, target: 0, target_run: 0, opcode: 0 })
  @jumps.grow_to(count, Jump { step: 0, target: 0 })
  @entries.grow_to(count + 16, 0)
}

pub fn Routes.jumps_taken(self) -> [Jump] {
  proved require @jump_count <= @jumps.size

  @jumps[..@jump_count]
}

// Also marks the steps that are dead. Returns false if a jump has a bad target, a path runs off the
// end, or a dead step calls a function that isn't there.
pub simd fn Routes.trace(
  edit self,
  edit scanner: Scanner,
  function_count: Size,
  code: ProofOnly<[u8]>,
  steps: ProofOnly<[Step]>,
) -> Bool {
  proved require @is_ready() and shows(scanner, steps) and scanner.shows_arms(code, steps)
  claim never panics
  claim terminates
  claim @is_ready() and scanner.is_ready()
  claim if result {
    has_marked(old scanner, scanner, steps, function_count)
      and is_routed(code, steps, scanner.opcodes, @ways_in)
      and @lists_live_jumps(steps, scanner.opcodes)
      and @ways_in.size >= steps.size + 2 * lanes
  }

  // The trap after the last step is an exit too, which no path may fall into or jump to.
  run_count = @find_exits(scanner, steps)
  if not @find_targets(scanner, steps) { return false }

  exits = @exits[..run_count]
  proof exits_end_runs(steps, exits)
  prove can_leave_switches(scanner, @rows, exits, code, steps)
  edit entries = @entries[..=run_count]
  edit ways_in = @ways_in[..]
  edit jumps = @jumps[..]
  var jump_count: Size = 0, start: u32 = 0, gaps = 0
  var done: ProofOnly<List<Bool>> = proof_only(exits.map(_ => false))
  for run, exit in exits {
    invariant has_left(exits, done, entries, ways_in, jumps, jump_count, code, steps)
    invariant has_caught_up(done, entries, run, [])
    invariant start == start_of(exits, run) and 0 <= gaps <= run
    invariant gaps > 0 or every earlier in 0..run { entries[earlier] == start_of(exits, earlier) }
    invariant gaps > 1
      or run == 0
      or entries[run - 1] != not_entered
      or every earlier in 0..run - 1 { entries[earlier] == start_of(exits, earlier) }

    gaps += Int(entries[run] != start)
    start = exit.step + 1
    if entries[run] == not_entered { continue }
    is_switch = exit.opcode == opcode(:switch)
    if is_switch | ((exit.target_run < run) & (entries[exit.target_run] == not_entered)) {
      // A switch may lead back to any number of runs, so it's followed as if it were one of them.
      (first, end) = if is_switch { (run, run + 1) } else { (Int(exit.target_run), run) }
      jump_count = revive(
        scanner,
        @rows,
        exits,
        u32(first),
        end,
        edit entries,
        edit ways_in,
        edit jumps,
        jump_count,
        edit @revived,
        edit done,
        code,
        steps,
      )

      if is_switch { continue }
    }

    jump_count = leave(
      run,
      exit,
      edit entries,
      edit ways_in,
      edit jumps,
      jump_count,
      proof_only(exits),
      edit done,
      code,
      steps,
    )
  }

  @jump_count = jump_count
  if entries[run_count - 1] != not_entered { return false }

  // That trap is always a gap. If it's the only one, no step is dead.
  if gaps == 1 and exits[run_count - 2].step == scanner.step_count - 1 {
    prove every index in 0..steps.size {
      run_at(steps, index) < run_count and entries[run_at(steps, index)] <= index
    } by {
      step_is_in_its_run(steps, exits, index)
    }
  } else if not mark_dead(exits, entries, edit scanner, function_count, steps) {
    return false
  }

  proof runs_show_routes(
    code, steps, exits, done, entries, ways_in, jumps, jump_count, scanner.opcodes,
  )
  true
}

// Returns false if a jump leads neither to the start of a step nor to the end of the code.
inline fn Routes.find_targets(edit self, scanner: Scanner, steps: ProofOnly<[Step]>) -> Bool {
  spec run_count = run_at(steps, steps.size) + 1
  proved require shows(scanner, steps)
    and @exits.size >= run_count
    and @rows.size > steps.size / lanes
  proved require every index in 0..steps.size / lanes + 1 { is_row(steps, index, @rows[index]) }
  claim never panics
  claim terminates
  claim @exits.size == old @exits.size
  claim if result {
    are_exits(steps, @exits[..run_count]) and has_marked(scanner, scanner, steps, 0)
  }

  size = scanner.offsets[scanner.step_count]
  rows = @rows[..=scanner.step_count >> 6]
  edit exits = @exits[..]
  var run: Size = 0
  for index, row in rows {
    invariant run == run_at(steps, index * lanes) <= run_count
      and every earlier in 0..run { is_exit_of(steps, earlier, exits[earlier]) }
    invariant every step in 0..index * lanes { has_good_target(scanner, steps, step) }

    base = u32(index * lanes)
    (opcodes, operands) = (scanner.opcodes[base..][..lanes], scanner.operands[base..][..lanes])
    var left = row.exits
    spec var from = 0
    while left != 0 {
      invariant 0 <= from <= lanes and every lane in 0..lanes {
        has_bit(left, lane) == (lane >= from and has_bit(row.exits, lane))
      }

      invariant run == run_at(steps, base + from) <= run_count
        and every earlier in 0..run { is_exit_of(steps, earlier, exits[earlier]) }
      invariant every step in 0..base + from { has_good_target(scanner, steps, step) }
      decreases lanes - from

      lane = masks.first_set_bit(left)
      prove every step in base + from..base + lane {
        not has_bit(left, step - base) and not is_exit(steps, step)
      }

      proof no_exits_between(steps, base + from, base + lane)
      spec from = lane + 1
      left = masks.clear_first_set_bit(left)
      offset = if opcodes[lane] == opcode(:switch) { 0 } else { operands[lane] }
      if offset > size { return false }
      target = scanner.step_at(offset) else return false
      exits[run] = Exit {
        step: base | u32(lane),
        target,
        target_run: run_of(rows, target, steps),
        opcode: opcodes[lane],
      }

      prove exits[run].step == base + lane and is_exit_of(steps, run, exits[run])
      run += 1
    }

    prove every step in base + from..base + lanes {
      not has_bit(left, step - base) and not is_exit(steps, step)
    }

    proof no_exits_between(steps, base + from, base + lanes)
  }

  true
}

// Returns the number of runs.
inline fn Routes.find_exits(edit self, scanner: Scanner, steps: ProofOnly<[Step]>) -> Size {
  proved require @is_ready() and shows(scanner, steps)
  claim never panics
  claim @is_ready()
    and result == run_at(steps, steps.size) + 1 <= @exits.size
    and @rows.size > steps.size / lanes
  claim every index in 0..steps.size / lanes + 1 { is_row(steps, index, @rows[index]) }
  claim every step in 0..steps.size + 2 { @ways_in[step] == 0 }
  claim @entries[0] == 0 and every run in 1..result + 1 { @entries[run] == not_entered }

  end = scanner.step_count
  row_count = (end >> 6) + 1
  if row_count > @rows.size { @make_room_for_rows(row_count) }

  var run_count: Size = 0
  for row in 0..row_count {
    invariant run_count == run_at(steps, row * lanes)
      and every index in 0..row { is_row(steps, index, @rows[index]) }
    invariant row == 0 or every step in 0..(row + 1) * lanes { @ways_in[step] == 0 }

    opcodes = row_at(scanner.opcodes, row * lanes)
    exits = masks.bitmask_x64(lane => opcodes[lane] >= opcode(:jump))
      & masks.bitmask_x64(lane => opcodes[lane] != opcode(:call))
      & first_lanes(end + 1 - row * lanes)

    @rows[row] = ExitRow { exits, first_run: run_count }
    proof row_counts_runs(steps, row, @rows[row])
    @ways_in[row * lanes..][..2 * lanes].fill(0)
    run_count += exits.count_ones()
  }

  proof no_exits_between(steps, end + 1, row_count * lanes)
  if run_count > @exits.size { @make_room_for_runs(run_count) }
  for group in 0..run_count / 16 + 1 { @entries[16 * group..][..16].fill(not_entered) }

  @entries[0] = 0
  run_count
}

inline fn run_of(rows: [ExitRow], step: u32, steps: ProofOnly<[Step]>) -> u32 {
  proved require rows.get(step / lanes) is some(row) and is_row(steps, step / lanes, row)
  claim never panics
  claim result == run_at(steps, step)

  row = rows[step >> 6]
  proof bits_count_runs(steps, step / lanes, row, step % lanes)
  u32(row.first_run + (row.exits & ((u64(1) << (step & 63)) - 1)).count_ones())
}

inline fn is_jump(exit: u8) -> Bool { exit <= opcode(:jump_unless) }

inline fn is_branch(exit: u8) -> Bool {
  (exit == opcode(:jump_if)) | (exit == opcode(:jump_unless))
}

// Records the ways out of a run that's been reached. Exits are hard to predict, so it treats them
// all alike.
inline fn leave(
  run: Size,
  exit: Exit,
  edit entries: [u32],
  edit ways_in: [u8],
  edit jumps: [Jump],
  jump_count: Size,
  exits: ProofOnly<[Exit]>,
  edit done: ProofOnly<List<Bool>>,
  code: ProofOnly<[u8]>,
  steps: ProofOnly<[Step]>,
) -> Size {
  proved require has_left(exits, done, entries, ways_in, jumps, jump_count, code, steps)
  proved require exits.get(run) == exit and not done[run] and entries[run] != not_entered
  proved require exit.opcode != Int(StackOp.switch)
  claim never panics
  claim done == (old done).with_item_at(run, true)
  claim has_left(exits, done, entries, ways_in, jumps, result, code, steps)
  claim only_enters(old entries, entries) and every other, entry in entries {
    entry == (old entries)[other]
      or other == exit.target_run
      or (exit.branches() and other == run + 1)
  }

  done = proof_only(done.with_item_at(run, true))
  edit next = entries[run + 1]
  next = if is_branch(exit.opcode) { exit.step + 1 } else { next }
  edit entry = entries[exit.target_run]
  entry = min(entry, exit.target)

  // A first forward jump sets from_before, and any other jump sets many_or_back.
  edit ways = ways_in[exit.target]
  way = (many_or_back >> Int(exit.target > exit.step)) | ((ways & from_before) << 1)
  ways |= way & (0 -% u8(is_jump(exit.opcode)))
  prove has_ways(exits, done, ways_in, code, steps) by {
    (was, now) = ((old ways_in)[exit.target], ways_in[exit.target])
    prove if exit.jumps() { has_gained_way(was, now, exit.target > exit.step) } else { now == was }

    ways_are_added(exits, old done, old ways_in, ways_in, code, steps, run)
  }

  prove has_entered_arms(exits, done, entries, code, steps)

  jumps[jump_count] = Jump { step: exit.step, target: exit.target }
  prove has_jumps(exits, done, jumps, jump_count + Int(exit.jumps()))

  jump_count + Int(is_jump(exit.opcode))
}

// Enters the runs of a switch's arms, and revives those before the current one that were passed
// over.
fn enter_arms(
  arms: [u32],
  rows: [ExitRow],
  current: Size,
  edit entries: [u32],
  edit revived: List<u32>,
  exits: ProofOnly<[Exit]>,
  done: ProofOnly<[Bool]>,
  steps: ProofOnly<[Step]>,
) {
  proved require are_exits(steps, exits) and are_rows(steps, rows) and steps.size <= max_code_size
  proved require done.size == exits.size and entries.size == exits.size + 1
  proved require has_caught_up(done, entries, current, revived)
  proved require every run, is_done in done { not is_done or entries[run] != not_entered }
  proved require every arm in arms { arm <= steps.size }
  claim never panics
  claim only_enters(old entries, entries) and has_caught_up(done, entries, current, revived)
  claim every arm in arms {
    entries.get(run_at(steps, arm)) is some(entry) and entry <= arm
  }

  claim enters_within_runs(exits, old entries, entries)

  for arm in arms {
    run = run_of(rows, arm, steps)
    if run < current and entries[run] == not_entered { revived.push(run) }
    entries[run] = min(entries[run], arm)
  }
}

// A switch is one way into each of its arms, however many entries name it. So the arms that have
// another way in are dealt with first.
fn add_ways(switch: u32, arms: [u32], edit ways_in: [u8]) {
  proved require every arm in arms { arm < ways_in.size }
  claim never panics
  claim every step, way in old ways_in {
    if is_among(arms, arms.size, step) {
      has_gained_way(way, ways_in[step], step > switch)
    } else {
      ways_in[step] == way
    }
  }

  for place, arm in arms {
    invariant every step, way in old ways_in {
      ways_in[step]
        == if is_among(arms, place, step) and (way != 0 or step <= switch) {
          way | many_or_back
        } else {
          way
        }
    }

    if ways_in[arm] != 0 or arm <= switch { ways_in[arm] |= many_or_back }
  }

  spec joined = ways_in
  for place, arm in arms {
    invariant every step, way in joined {
      ways_in[step]
        == if is_among(arms, place, step) and step > switch { way | from_before } else { way }
    }

    if arm > switch { ways_in[arm] |= from_before }
  }
}

// Follows a run that was passed over, and all that it leads to before the current run. That's the
// usual way into a loop whose test is at the bottom.
fn revive(
  scanner: Scanner,
  rows: [ExitRow],
  exits: [Exit],
  first: u32,
  current: Size,
  edit entries: [u32],
  edit ways_in: [u8],
  edit jumps: [Jump],
  first_jump: Size,
  edit revived: List<u32>,
  edit done: ProofOnly<List<Bool>>,
  code: ProofOnly<[u8]>,
  steps: ProofOnly<[Step]>,
) -> Size {
  proved require has_left(exits, done, entries, ways_in, jumps, first_jump, code, steps)
  proved require can_leave_switches(scanner, rows, exits, code, steps)
    and first < current <= exits.size
  proved require if entries[first] == not_entered {
    has_caught_up(done, entries, current, [])
  } else {
    has_caught_up(done, entries, current, [first])
  }

  claim never panics
  claim terminates
  claim has_left(exits, done, entries, ways_in, jumps, result, code, steps)
    and has_caught_up(done, entries, current, [])
  claim only_enters(old entries, entries) and entries[first] != not_entered

  var jump_count = first_jump
  entries[first] = min(entries[first], exits[first].step)
  revived.clear()
  revived.push(first)
  while revived.pop() is some(run) {
    invariant has_left(exits, done, entries, ways_in, jumps, jump_count, code, steps)
    invariant has_caught_up(done, entries, current, revived)
    decreases done.size - done.count_of(true)

    exit = exits[run]
    if exit.opcode == opcode(:switch) {
      proof exit_is_its_step(steps, exits, run)
      spec (was_done, old_entries, old_ways) = (done, entries, ways_in)
      done = proof_only(done.with_item_at(run, true))
      arms = scanner.arms_of(exit.step, code, steps)
      add_ways(exit.step, arms, edit ways_in)
      enter_arms(
        arms,
        rows,
        current,
        edit entries,
        edit revived,
        proof_only(exits),
        proof_only(done),
        steps,
      )
      proof switch_has_left(
        exits, was_done, old_entries, entries, old_ways, ways_in, jumps, jump_count, code, steps,
        run, arms,
      )
      continue
    }

    if is_branch(exit.opcode) and run + 1 < current and entries[run + 1] == not_entered {
      entries[run + 1] = exit.step + 1
      revived.push(run + 1)
    }

    if exit.target_run < current and entries[exit.target_run] == not_entered {
      revived.push(exit.target_run)
    }

    jump_count = leave(
      run,
      exit,
      edit entries,
      edit ways_in,
      edit jumps,
      jump_count,
      proof_only(exits),
      edit done,
      code,
      steps,
    )
  }

  jump_count
}

// A dead step loses its operand too, which the emitter could otherwise mistake for a register.
fn mark_dead(
  exits: [Exit],
  entries: [u32],
  edit scanner: Scanner,
  function_count: Size,
  steps: ProofOnly<[Step]>,
) -> Bool {
  proved require are_exits(steps, exits)
    and are_runs(exits, steps.size)
    and entries.size > exits.size
  proved require scanner.is_ready() and scanner.opcodes.size > steps.size
  claim never panics
  claim marks_only(old scanner, scanner, function_count)
  claim if result {
    marks_dead(steps, entries, old scanner.opcodes, scanner.opcodes, steps.size + 1)
  }

  var start: Size = 0
  for run, exit in exits {
    invariant start == start_of(exits, run) and marks_only(old scanner, scanner, function_count)
    invariant marks_dead(steps, entries, old scanner.opcodes, scanner.opcodes, start)

    if entries[run] != start {
      for step in start..min(Int(entries[run]), Int(exit.step) + 1) {
        if scanner.opcodes[step] == opcode(:call) and scanner.operands[step] >= function_count {
          return false
        }

        (scanner.opcodes[step], scanner.operands[step]) = (dead, 0)
      }
    }

    start = Int(exit.step) + 1
  }

  true
}
