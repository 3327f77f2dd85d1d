// What the routes say about a function, for their proof and the emitter's.
part of routes

pub spec fn Routes.is_ready(self) -> Bool {
  @ways_in.size == (@rows.size + 2) * lanes
    and @jumps.size == @exits.size
    and @entries.size == @exits.size + entries_per_vector
}

spec fn Routes.keeps_sizes(self, before: Routes) -> Bool {
  @ways_in.size == before.ways_in.size
    and @jumps.size == before.jumps.size
    and @entries.size == before.entries.size
}

spec fn Routes.has_lists(self) -> Bool { @run_count <= @exits.size and @run_count < @entries.size }

// These are the parts of the two lists that are in use.
spec fn Routes.run_exits(self) -> List<Exit> { @exits[..min(@run_count, @exits.size)] }

spec fn Routes.run_entries(self) -> List<u32> { @entries[..min(@run_count + 1, @entries.size)] }

// The rows and the exits are those of these steps, and the scanner can find their arms.
spec fn Routes.has_runs(self, scanner: Scanner, code: [u8], steps: [Step]) -> Bool {
  @has_lists()
    and scanner.shows_arms(code, steps)
    and are_exits(steps, @run_exits())
    and are_rows(steps, @rows)
}

spec fn Routes.has_left(self, code: [u8], steps: [Step]) -> Bool {
  @has_lists()
    and has_left(@run_exits(), @done, @run_entries(), @ways_in, @jumps, @jump_count, code, steps)
}

spec fn Routes.has_caught_up(self, swept: Int) -> Bool {
  has_caught_up(@done, @run_entries(), swept, @revived)
}

// The run has been entered, but not yet left.
spec fn Routes.can_leave(self, run: Int) -> Bool {
  @done.get(run) == false and @entries.get(run) is some(entry) and entry != not_entered
}

// The scanner has these steps, none of which is marked as dead. A jump's operand is still an
// offset.
pub spec fn shows(scanner: Scanner, steps: [Step]) -> Bool {
  count = steps.size
  scanner.is_ready()
    and scanner.step_count == count <= max_code_size
    and count + 2 * lanes <= scanner.opcodes.size
    and scanner.can_find(scanner.offsets[count])
    and scanner.offsets[0] == 0
    and scanner.operands[count] == 0
    and (every index in count..count + 2 * lanes { scanner.opcodes[index] == Int(StackOp.trap) })
    and every index, step in steps {
      scanner.opcodes[index] == Int(step.op)
        and (step.op is not (:ret | :trap) or step.operand == 0)
        and step.operand
          == if is_jump(step.op) {
            scanner.position_of(scanner.operands[index]) else 0
          } else {
            scanner.operands[index]
          }
    }
}

// The dead steps have been marked, and the operands of all the jumps and dead calls checked.
pub spec fn has_marked(before: Scanner, now: Scanner, steps: [Step], function_count: Int) -> Bool {
  marks_only(before, now, function_count)
    and every index in 0..steps.size { has_good_target(before, steps, index) }
}

spec fn has_good_target(scanner: Scanner, steps: [Step], index: Int) -> Bool {
  step = steps.get(index) else return true
  not is_jump(step.op)
    or (scanner.operands.get(index) is some(offset) and scanner.position_of(offset) is not none)
}

spec fn marks_only(before: Scanner, now: Scanner, function_count: Int) -> Bool {
  now.opcodes.size == before.opcodes.size == before.operands.size == now.operands.size
    and every index, byte in now.opcodes {
      (byte == before.opcodes[index] and now.operands[index] == before.operands[index])
        or (byte == dead
          and now.operands[index] == 0
          and (before.opcodes[index] != Int(StackOp.call)
            or before.operands[index] < function_count))
    }
}

pub spec fn is_live(steps: [Step], opcodes: [u8], index: Int) -> Bool {
  0 <= index < steps.size and opcodes.get(index) is some(byte) and byte != dead
}

pub spec fn is_live_jump(steps: [Step], opcodes: [u8], index: Int) -> Bool {
  is_live(steps, opcodes, index) and is_jump(steps[index].op)
}

// A live step only leads to live ones, and `ways` sums up the live jumps and switches.
pub spec fn is_routed(code: [u8], steps: [Step], opcodes: [u8], ways: [u8]) -> Bool {
  opaque

  is_live(steps, opcodes, 0)
    and ways.size >= steps.size + 2
    and (every index in 0..steps.size + 2 { is_step_routed(code, steps, opcodes, ways, index) })
    and every one in 0..steps.size, other in 0..steps.size, target in 0..steps.size {
      one == other
        or not (is_way_in(code, steps, opcodes, one, target)
          and is_way_in(code, steps, opcodes, other, target))
        or ways[target] != from_before
    }
}

pub spec fn is_way_in(code: [u8], steps: [Step], opcodes: [u8], from: Int, target: Int) -> Bool {
  is_live(steps, opcodes, from) and leads_to(code, steps[from], target)
}

pub spec fn is_step_routed(
  code: [u8],
  steps: [Step],
  opcodes: [u8],
  ways: [u8],
  index: Int,
) -> Bool {
  own = ways.get(index) else return false
  if not is_live(steps, opcodes, index) { return own == 0 }
  Step { op, offset, operand, .. } = steps[index]
  own < has_snapshot
    and (own == 0 or is_label(code, steps, index))
    and (not op.falls_through or is_live(steps, opcodes, index + 1))
    and (not is_jump(op) or is_marked(steps, opcodes, ways, index, operand))
    and (op is not :switch
      or every arm in arms_at(code, offset) { is_marked(steps, opcodes, ways, index, arm) })
}

// The target is live, and knows that a jump or a switch may come from this step.
spec fn is_marked(steps: [Step], opcodes: [u8], ways: [u8], from: Int, target: Int) -> Bool {
  way = ways.get(target) else return false
  way != 0 and is_live(steps, opcodes, target) and (way != from_before or target > from)
}

// These are the live jumps, once each.
pub spec fn Routes.lists_live_jumps(self, steps: [Step], opcodes: [u8]) -> Bool {
  @jump_count <= @jumps.size and are_live_jumps(@jumps[..@jump_count], steps, opcodes)
}

pub spec fn are_live_jumps(jumps: [Jump], steps: [Step], opcodes: [u8]) -> Bool {
  opaque

  (every jump in jumps {
    is_live_jump(steps, opcodes, jump.step) and steps[jump.step].operand == jump.target
  })
    and (every later in 0..jumps.size {
      every earlier in 0..later { jumps[earlier].step != jumps[later].step }
    })
    and every index in 0..steps.size {
      not is_live_jump(steps, opcodes, index) or any jump in jumps { jump.step == index }
    }
}

spec fn is_exit(steps: [Step], index: Int) -> Bool {
  step = steps.get(index) else return index == steps.size
  is_jump(step.op) or step.op is :ret | :trap | :switch
}

// The run that a step is in, which is the number of exits before it.
spec fn run_at(steps: [Step], index: Int) -> Int {
  claim 0 <= result <= max(index, 0)

  if index <= 0 { 0 } else { run_at(steps, index - 1) + Int(is_exit(steps, index - 1)) }
}

proof fn runs_rise(steps: [Step], earlier: Int, later: Int) {
  about run_at(steps, earlier), run_at(steps, later)

  require 0 <= earlier < later

  claim run_at(steps, earlier) + Int(is_exit(steps, earlier)) <= run_at(steps, later)
}

spec fn is_row(steps: [Step], index: Int, row: ExitRow) -> Bool {
  row.first_run == run_at(steps, index * lanes) and every lane in 0..lanes {
    has_bit(row.exits, lane) == is_exit(steps, index * lanes + lane)
  }
}

spec fn bits_below(mask: u64, lane: Int) -> Int {
  require 0 <= lane < lanes

  (mask & ((u64(1) << lane) - 1)).count_ones()
}

proof fn one_more_bit(mask: u64, lane: Int) {
  require 0 <= lane < lanes - 1
  claim bits_below(mask, lane + 1) == bits_below(mask, lane) + Int(has_bit(mask, lane))
}

proof fn bits_count_runs(steps: [Step], index: Int, row: ExitRow, lane: Int) {
  require is_row(steps, index, row), index >= 0, 0 <= lane < lanes
  decreases lane
  claim run_at(steps, index * lanes + lane) == row.first_run + bits_below(row.exits, lane)

  if lane > 0 {
    bits_count_runs(steps, index, row, lane - 1)
    one_more_bit(row.exits, lane - 1)
  }
}

proof fn row_counts_runs(steps: [Step], index: Int, row: ExitRow) {
  require is_row(steps, index, row), index >= 0
  claim run_at(steps, (index + 1) * lanes) == row.first_run + row.exits.count_ones()

  bits_count_runs(steps, index, row, lanes - 1)
  prove row.exits.count_ones()
    == bits_below(row.exits, lanes - 1) + Int(has_bit(row.exits, lanes - 1)) by bits
}

proof fn no_exits_between(steps: [Step], start: Int, end: Int) {
  require 0 <= start <= end, every index in start..end { not is_exit(steps, index) }
  decreases end - start
  claim run_at(steps, end) == run_at(steps, start)

  if start < end { no_exits_between(steps, start, end - 1) }
}

spec fn is_exit_of(steps: [Step], run: Int, exit: Exit) -> Bool {
  step = steps.get(exit.step)
  is_exit(steps, exit.step)
    and run_at(steps, exit.step) == run
    and exit.opcode == Int(step?.op else :trap)
    and exit.target == (if step?.op == :switch { 0 } else { step?.operand else 0 })
    and exit.target <= steps.size
    and exit.target_run == run_at(steps, exit.target)
}

spec fn are_exits(steps: [Step], exits: [Exit]) -> Bool {
  opaque

  exits.size == run_at(steps, steps.size) + 1
    and every run, exit in exits { is_exit_of(steps, run, exit) }
}

spec fn start_of(exits: [Exit], run: Int) -> Int {
  before = exits.get(run - 1) else return 0
  before.step + 1
}

// Each run ends with its exit, whose target is in the run that it names.
spec fn are_runs(exits: [Exit], step_count: Int) -> Bool {
  0 < exits.size <= step_count + 1
    and 0 <= step_count <= max_code_size
    and exits[exits.size - 1].step == step_count
    and exits[exits.size - 1].opcode == Int(StackOp.trap)
    and (every later in 0..exits.size {
      every earlier in 0..later { exits[earlier].step < exits[later].step }
    })
    and every exit in exits {
      exit.step <= step_count
        and exit.target <= step_count
        and exit.target_run < exits.size
        and start_of(exits, exit.target_run) <= exit.target <= exits[exit.target_run].step
    }
}

proof fn step_is_in_its_run(steps: [Step], exits: [Exit], index: Int) {
  require are_exits(steps, exits), 0 <= index <= steps.size

  spec run = run_at(steps, index)
  claim run < exits.size and start_of(exits, run) <= index <= exits[run].step
  claim is_exit(steps, index) == (exits[run].step == index) and is_exit_of(steps, run, exits[run])
}

proof fn exits_end_runs(steps: [Step], exits: [Exit]) {
  require are_exits(steps, exits), steps.size <= max_code_size
  claim are_runs(exits, steps.size)
}

// The ways out of the runs that are `done` have been recorded.
spec fn has_left(
  exits: [Exit],
  done: [Bool],
  entries: [u32],
  ways_in: [u8],
  jumps: [Jump],
  jump_count: Int,
  code: [u8],
  steps: [Step],
) -> Bool {
  step_count = steps.size
  are_runs(exits, step_count)
    and done.size == exits.size
    and entries.size == exits.size + 1
    and ways_in.size >= step_count + 2
    and 0 <= jump_count <= done.count_of(true)
    and jumps.size >= exits.size
    and has_entries(exits, done, entries)
    and has_entered_arms(exits, done, entries, code, steps)
    and has_ways(exits, done, ways_in, code, steps)
    and has_jumps(exits, done, jumps, jump_count)
}

spec fn has_entries(exits: [Exit], done: [Bool], entries: [u32]) -> Bool {
  done.size == exits.size
    and entries.size == exits.size + 1
    and entries[0] == 0
    and every run, exit in exits {
      (entries[run] == not_entered or start_of(exits, run) <= entries[run] <= exit.step)
        and (not done[run]
          or (entries[run] != not_entered
            and entries.get(exit.target_run) is some(entry)
            and entry <= exit.target
            and (not exit.branches() or entries[run + 1] == exit.step + 1)))
    }
}

// These two say what `Exit.is_jump` and `Exit.is_branch` do, but keep them apart. An importer can't
// say `must not panic` if a `proved require` reaches an ordinary function.
spec fn Exit.jumps(self) -> Bool { @opcode <= Int(StackOp.jump_unless) }

spec fn Exit.branches(self) -> Bool {
  @opcode == Int(StackOp.jump_if) or @opcode == Int(StackOp.jump_unless)
}

spec fn has_jumped(exits: [Exit], done: [Bool], run: Int) -> Bool {
  done.get(run) == true and exits.get(run) is some(exit) and exit.jumps()
}

spec fn arms_of_exit(exit: Exit, code: [u8], steps: [Step]) -> List<Int> {
  arms_at(code, steps.get(exit.step)?.offset else 0)
}

spec fn has_entered_arms(
  exits: [Exit],
  done: [Bool],
  entries: [u32],
  code: [u8],
  steps: [Step],
) -> Bool {
  opaque

  every run, exit in exits {
    done.get(run) != true
      or exit.opcode != Int(StackOp.switch)
      or every arm in arms_of_exit(exit, code, steps) {
        0 <= arm <= steps.size and entries.get(run_at(steps, arm)) is some(entry) and entry <= arm
      }
  }
}

// The run is done, and ends with a jump or a switch that leads to the target.
spec fn has_led_to(
  exits: [Exit],
  done: [Bool],
  code: [u8],
  steps: [Step],
  run: Int,
  target: Int,
) -> Bool {
  exit = exits.get(run) else return false
  done.get(run) == true
    and ((exit.jumps() and exit.target == target)
      or (exit.opcode == Int(StackOp.switch) and arms_of_exit(exit, code, steps).has(target)))
}

spec fn has_ways(exits: [Exit], done: [Bool], ways_in: [u8], code: [u8], steps: [Step]) -> Bool {
  opaque

  step_count = steps.size
  ways_in.size >= step_count + 2
    and (every step in 0..step_count + 2 {
      ways_in[step] < has_snapshot
        and (ways_in[step] == 0
          or any run in 0..exits.size { has_led_to(exits, done, code, steps, run, step) })
    })
    and (every run in 0..exits.size, target in 0..step_count + 1 {
      not has_led_to(exits, done, code, steps, run, target)
        or (ways_in[target] != 0 and (ways_in[target] != from_before or target > exits[run].step))
    })
    and every one in 0..exits.size, other in 0..exits.size, target in 0..step_count + 1 {
      one == other
        or not (has_led_to(exits, done, code, steps, one, target)
          and has_led_to(exits, done, code, steps, other, target))
        or ways_in[target] != from_before
    }
}

// One more run is done, and the steps that it leads to each have one more way in.
proof fn ways_are_added(
  exits: [Exit],
  done: [Bool],
  before: [u8],
  now: [u8],
  code: [u8],
  steps: [Step],
  run: Int,
) {
  require has_ways(exits, done, before, code, steps),
    done.size == exits.size,
    done.get(run) == false

  spec now_done = done.with_item_at(run, true)

  require now.size == before.size,
    every target, way in now {
      if has_led_to(exits, now_done, code, steps, run, target) {
        has_gained_way(before[target], way, target > exits[run].step)
      } else {
        way == before[target]
      }
    }

  claim has_ways(exits, now_done, now, code, steps)
}

spec fn has_gained_way(before: u8, now: u8, is_forward: Bool) -> Bool {
  before >= has_snapshot
    or (0 < now < has_snapshot and (now != from_before or (before == 0 and is_forward)))
}

spec fn are_rows(steps: [Step], rows: [ExitRow]) -> Bool {
  opaque

  rows.size > steps.size / lanes
    and every index in 0..steps.size / lanes + 1 { is_row(steps, index, rows[index]) }
}

spec fn has_jumps(exits: [Exit], done: [Bool], jumps: [Jump], jump_count: Int) -> Bool {
  opaque

  0 <= jump_count <= jumps.size
    and (every place in 0..jump_count {
      any run, exit in exits {
        has_jumped(exits, done, run)
          and jumps[place] == Jump { step: exit.step, target: exit.target }
      }
    })
    and (every later in 0..jump_count {
      every earlier in 0..later { jumps[earlier].step != jumps[later].step }
    })
    and every run, exit in exits {
      not has_jumped(exits, done, run)
        or any place in 0..jump_count { jumps[place].step == exit.step }
    }
}

// If the last of these runs hasn't been entered, the others have, each at its start.
spec fn has_no_early_gap(exits: [Exit], entries: [u32], count: Int) -> Bool {
  entries.get(count - 1) != not_entered
    or every run in 0..count - 1 { entries[run] == start_of(exits, run) }
}

// No entry has moved later.
spec fn only_enters(before: [u32], now: [u32]) -> Bool {
  now.size == before.size and every run, entry in now { entry <= before[run] }
}

spec fn enters_within_runs(exits: [Exit], before: [u32], now: [u32]) -> Bool {
  now.size == before.size == exits.size + 1 and every run, exit in exits {
    now[run] == before[run] or start_of(exits, run) <= now[run] <= exit.step
  }
}

proof fn switch_has_left(
  exits: [Exit],
  done: [Bool],
  old_entries: [u32],
  entries: [u32],
  old_ways: [u8],
  ways_in: [u8],
  jumps: [Jump],
  jump_count: Int,
  code: [u8],
  steps: [Step],
  run: Int,
  arms: [u32],
) {
  require has_left(exits, done, old_entries, old_ways, jumps, jump_count, code, steps)
  require done.get(run) == false, old_entries[run] != not_entered

  spec exit = exits[run]

  require exit.opcode == Int(StackOp.switch),
    exit.target == 0,
    exit.target_run == 0,
    arms == arms_of_exit(exit, code, steps)
  require only_enters(old_entries, entries), enters_within_runs(exits, old_entries, entries)
  require every arm in arms {
    arm <= steps.size and entries.get(run_at(steps, arm)) is some(entry) and entry <= arm
  }

  require ways_in.size == old_ways.size,
    every step, way in old_ways {
      if is_among(arms, arms.size, step) {
        has_gained_way(way, ways_in[step], step > exit.step)
      } else {
        ways_in[step] == way
      }
    }

  spec now_done = done.with_item_at(run, true)
  claim has_left(exits, now_done, entries, ways_in, jumps, jump_count, code, steps)

  ways_are_added(exits, done, old_ways, ways_in, code, steps, run)
}

// Before the current run, those that have been entered are done or waiting. None from it on is.
spec fn has_caught_up(done: [Bool], entries: [u32], current: Int, waiting: [u32]) -> Bool {
  done.size < entries.size
    and (every run in waiting {
      run < current and run < done.size and not done[run] and entries[run] != not_entered
    })
    and (every later in 0..waiting.size {
      every earlier in 0..later { waiting[earlier] != waiting[later] }
    })
    and every run, is_done in done {
      if run >= current {
        not is_done
      } else {
        is_done or entries[run] == not_entered or any other in waiting { other == run }
      }
    }
}

// The steps up to `end` are dead if they're before their run's entry, and the others are as they
// were.
spec fn marks_dead(steps: [Step], entries: [u32], before: [u8], now: [u8], end: Int) -> Bool {
  now.size == before.size and every index, byte in now {
    is_dead = index < end and entries.get(run_at(steps, index)) is some(entry) and index < entry
    byte == if is_dead { dead } else { before[index] }
  }
}

proof fn runs_show_routes(
  code: [u8],
  steps: [Step],
  exits: [Exit],
  done: [Bool],
  entries: [u32],
  ways_in: [u8],
  jumps: [Jump],
  jump_count: Int,
  opcodes: [u8],
) {
  require are_exits(steps, exits),
    has_left(exits, done, entries, ways_in, jumps, jump_count, code, steps)
  require has_caught_up(done, entries, exits.size, []), entries[exits.size - 1] == not_entered
  require opcodes.size > steps.size,
    every index in 0..steps.size {
      entries.get(run_at(steps, index)) is some(entry)
        and (opcodes[index] == dead) == (index < entry)
    }

  claim is_routed(code, steps, opcodes, ways_in)
    and are_live_jumps(jumps[..jump_count], steps, opcodes)

  prove every index in 0..steps.size {
    not is_live_jump(steps, opcodes, index)
      or (has_jumped(exits, done, run_at(steps, index))
        and exits[run_at(steps, index)].step == index
        and exits[run_at(steps, index)].target == steps[index].operand)
  }

  prove every run, exit in exits {
    not has_jumped(exits, done, run)
      or (is_live_jump(steps, opcodes, exit.step)
        and steps[exit.step].operand == exit.target
        and is_live(steps, opcodes, exit.target))
  }

  prove every index in 0..steps.size, target in 0..steps.size + 2 {
    if is_way_in(code, steps, opcodes, index, target) {
      has_led_to(exits, done, code, steps, run_at(steps, index), target)
        and exits[run_at(steps, index)].step == index
    }
  }

  prove every run in 0..exits.size, target in 0..steps.size + 2 {
    if has_led_to(exits, done, code, steps, run, target) {
      is_label(code, steps, target) and is_live(steps, opcodes, target)
    }
  }

  prove every index in 0..steps.size {
    if is_live(steps, opcodes, index) and steps[index].op is :switch {
      every arm in arms_at(code, steps[index].offset) {
        0 <= arm <= steps.size and is_way_in(code, steps, opcodes, index, arm)
      }
    }
  } by {
    step_is_in_its_run(steps, exits, index)
  }

  prove every index in 0..steps.size {
    not (is_live(steps, opcodes, index) and steps[index].op.falls_through)
      or is_live(steps, opcodes, index + 1)
  }
}
