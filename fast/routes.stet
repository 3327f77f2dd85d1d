// Finds which steps can be reached, and the jumps that lead to each, by looking only at the steps
// that jump, return or trap. Each of those is the *exit* of a *run* of steps.
import masks
import ../core/stack_code { StackFunction, StackOp }
import ./rows { lanes, opcode, row_at }
import ./scanner { Scanner }

// This replaces the opcode of a step that no path reaches.
const dead = u8(StackOp.all.size)

// The jumps that lead to a step are summed up in these bits.
pub const from_before: u8 = 1   // At least one of them is from an earlier step.
pub const many_or_back: u8 = 2  // There are several, or one of them goes backward.
pub const has_snapshot: u8 = 4  // The emitter has saved the stack that one of them leaves.

const not_entered = u32.max_value()

pub data Jump { step: u32, target: u32 }

// An exit that isn't a jump is given the first step as its target, since that's reached anyway.
data Exit { step: u32, target: u32, target_run: u32, opcode: u8 }

pub type Routes {
  // There's one for each step, and room to read two rows more.
  pub ways_in: List<u8> = [],

  // The jumps that can be reached, in no particular order.
  jumps: List<Jump> = [],
  jump_count: Size = 0,

  // For each row of steps, which of them are exits, and the run of the first.
  rows: List<ExitRow> = [],

  // For each run, its exit and the first of its steps that's been reached.
  exits: List<Exit> = [],
  entries: List<u32> = [],

  // Runs that a backward jump has just reached, after they were passed over.
  revived: List<u32> = [],
}

data ExitRow { exits: u64, first_run: Size }

// It starts with room for typical code with this many steps, and grows if it has to.
pub fn Routes.new(step_count: Size = 0) -> Routes {
  var routes = Routes {}
  routes.make_room_for_rows((step_count >> 6) + 1)
  routes.make_room_for_runs(min(step_count / 10, 200) + 16)
  routes
}

fn Routes.make_room_for_rows(edit self, count: Size) {
  @rows.grow_to(count, ExitRow { exits: 0, first_run: 0 })
  @ways_in.grow_to((count + 2) * lanes, 0)
}

fn Routes.make_room_for_runs(edit self, count: Size) {
  @exits.grow_to(count, Exit { step: 0, target: 0, target_run: 0, opcode: 0 })
  @jumps.grow_to(count, Jump { step: 0, target: 0 })
  @entries.grow_to(count + 16, 0)
}

pub fn Routes.jumps_taken(self) -> [Jump] { @jumps[..@jump_count] }

// Also marks the steps that are dead. Returns false if a jump has a bad target, a path runs off the
// end, or a dead step calls a function that isn't there.
pub simd fn Routes.trace(edit self, edit scanner: Scanner, function_count: Size) -> Bool {
  // The trap after the last step is an exit too, which no path may reach.
  run_count = @find_exits(scanner)
  if not @find_targets(scanner) { return false }

  exits = @exits[..run_count]
  edit entries = @entries[..=run_count]
  edit ways_in = @ways_in[..]
  edit jumps = @jumps[..]
  var jump_count: Size = 0, start: u32 = 0, gaps = 0
  for run, exit in exits {
    gaps += Int(entries[run] != start)
    start = exit.step + 1
    if entries[run] == not_entered { continue }
    if (exit.target_run < run) & (entries[exit.target_run] == not_entered) {
      jump_count =
        revive(exits, run, edit entries, edit ways_in, edit jumps, jump_count, edit @revived)
    }

    jump_count = leave(run, exit, edit entries, edit ways_in, edit jumps, jump_count)
  }

  @jump_count = jump_count
  if entries[run_count - 1] != not_entered { return false }

  // That trap is always a gap. If it's the only one, no step is dead.
  if gaps == 1 and exits[run_count - 2].step == scanner.step_count - 1 { return true }
  @mark_dead(edit scanner, run_count, function_count)
}

// Returns false if a jump doesn't lead to the start of a step.
inline fn Routes.find_targets(edit self, scanner: Scanner) -> Bool {
  size = scanner.offsets[scanner.step_count]
  rows = @rows[..=scanner.step_count >> 6]
  edit exits = @exits[..]
  var run: Size = 0
  for index, row in rows {
    base = u32(index * lanes)
    (opcodes, operands) = (scanner.opcodes[base..][..lanes], scanner.operands[base..][..lanes])
    var left = row.exits
    while left != 0 {
      lane = masks.first_set_bit(left)
      left = masks.clear_first_set_bit(left)
      if operands[lane] >= size { return false }
      target = scanner.step_at(operands[lane]) else return false
      exits[run] = Exit {
        step: base | u32(lane),
        target,
        target_run: run_of(rows, target),
        opcode: opcodes[lane],
      }

      run += 1
    }
  }

  true
}

// Returns the number of runs.
inline fn Routes.find_exits(edit self, scanner: Scanner) -> Size {
  end = scanner.step_count
  row_count = (end >> 6) + 1
  if row_count > @rows.size { @make_room_for_rows(row_count) }

  var run_count: Size = 0
  for row in 0..row_count {
    opcodes = row_at(scanner.opcodes, row * lanes)
    exits = masks.bitmask_x64(lane => opcodes[lane] >= opcode(:jump))
      & masks.bitmask_x64(lane => opcodes[lane] != opcode(:call))
      & (u64.max_value() >> max(0, row * lanes + 63 - end))

    @rows[row] = ExitRow { exits, first_run: run_count }
    @ways_in[row * lanes..][..2 * lanes].fill(0)
    run_count += exits.count_ones()
  }

  if run_count > @exits.size { @make_room_for_runs(run_count) }
  for run in 0..=run_count by 16 { @entries[run..][..16].fill(not_entered) }
  @entries[0] = 0
  run_count
}

inline fn run_of(rows: [ExitRow], step: u32) -> u32 {
  row = rows[step >> 6]
  u32(row.first_run + (row.exits & ((u64(1) << (step & 63)) - 1)).count_ones())
}

inline fn is_jump(exit: u8) -> Bool { exit <= opcode(:jump_unless) }

inline fn is_branch(exit: u8) -> Bool {
  (exit == opcode(:jump_if)) | (exit == opcode(:jump_unless))
}

// Records the ways out of a run that's been reached. Exits are hard to predict, so it treats them
// all alike.
inline fn leave(
  run: Size,
  exit: Exit,
  edit entries: [u32],
  edit ways_in: [u8],
  edit jumps: [Jump],
  jump_count: Size,
) -> Size {
  edit next = entries[run + 1]
  next = if is_branch(exit.opcode) { exit.step + 1 } else { next }
  edit entry = entries[exit.target_run]
  entry = min(entry, exit.target)

  // A first forward jump sets from_before, and any other jump sets many_or_back.
  edit ways = ways_in[exit.target]
  way = (many_or_back >> Int(exit.target > exit.step)) | ((ways & from_before) << 1)
  ways |= way & (0 -% u8(is_jump(exit.opcode)))
  jumps[jump_count] = Jump { step: exit.step, target: exit.target }
  jump_count + Int(is_jump(exit.opcode))
}

// Follows a run that was passed over, and all that it leads to before the current run. That's the
// usual way into a loop whose test is at the bottom.
fn revive(
  exits: [Exit],
  current: Size,
  edit entries: [u32],
  edit ways_in: [u8],
  edit jumps: [Jump],
  first_jump: Size,
  edit revived: List<u32>,
) -> Size {
  var jump_count = first_jump
  first = exits[current].target_run
  entries[first] = exits[first].step
  revived.push(first)
  while revived.pop() is some(run) {
    exit = exits[run]
    if is_branch(exit.opcode) and run + 1 < current and entries[run + 1] == not_entered {
      entries[run + 1] = exit.step + 1
      revived.push(run + 1)
    }

    if exit.target_run < current and entries[exit.target_run] == not_entered {
      revived.push(exit.target_run)
    }

    jump_count = leave(run, exit, edit entries, edit ways_in, edit jumps, jump_count)
  }

  jump_count
}

fn Routes.mark_dead(self, edit scanner: Scanner, run_count: Size, function_count: Size) -> Bool {
  var start: Size = 0
  for run, exit in @exits[..run_count] {
    if @entries[run] != start {
      for step in start..min(Int(@entries[run]), Int(exit.step) + 1) {
        if scanner.opcodes[step] == opcode(:call) and scanner.operands[step] >= function_count {
          return false
        }

        scanner.opcodes[step] = dead
      }
    }

    start = Int(exit.step) + 1
  }

  true
}
