// The fast translator. It runs the other passes, and then follows the steps with a pretend stack
// and emits instructions. Its output is exactly the plain translator's, unless it declines.
//
// Most stops are *routine*, and one short loop handles all of those alike, without branching on
// what they are. It breaks off for the *special* ones: shuffles, switches, and whatever has to
// look at the values below its operands.
part emitter/routine, emitter/special, emitter/jumps, emitter/labels, emitter/finishing
part proofs/emitter, proofs/walk

import masks
import ../core/decoder { Step, has_arms, is_decoded, is_jump, is_label, is_read, max_code_size }
import ../core/flow { is_among }
import ../core/register_code { Instruction, RegisterFunction, RegisterOp }
import ../core/stack_code { StackFunction, StackOp, max_entries }
import ../proofs/consequences { is_literal_translation, trail_shows_translation }
import ../proofs/simulation { Translation }
import ../rules/bytecode { offset_of, op_at, operand_at }
import ../rules/machines { counterpart, source_at }
import ../rules/output { is_in_proportion }
import ./proofs/renaming { is_renamed_instruction, renaming_keeps_trail }
import ../proofs/trail {
  Trail, bytes_before, is_complete, is_copy, is_well_formed, origin, Draft, Point, Setting, absorbs,
  adds_to, has_trail, is_register, is_trail, lands, links, performs, point_after, settles,
  trail_goes_on, trail_starts, trail_stays, arms_before, has_switched, is_arm_landing,
  switches_land,
}
import ./proofs/chart {
  Chart, lone_label_has_one_jump, next_stop, row_ends, step_is_sound, stop_ends_in_jump,
}
import ./constant_pool { ConstantPool, has_its_register }
import ./plan { Plan, max_depth, max_pushes, varies }
import ./routes {
  Jump, Routes, are_live_jumps, from_before, has_marked, has_snapshot, is_routed, shows,
}
import ./rows { by_opcode, growth, lanes, opcode }
import ./scanner { Scanner, typical_steps }
import ./short_stack { ShortStack, are_tidy, spare }

const blank = Instruction { op: :move, a: 0, b: 0, c: 0 }

// One stop makes at most a copy for each slot, before and after its own instruction.
const max_emitted = 2 * max_depth + 1

// A call's arguments are copied as one vector of this many, however few it has, since that's
// quicker than a loop. A call with more is special.
const usual_arguments = 8

// The function is bad or unusual, and is left to the plain translator.
type Declined {}

// How things stand before a step. Until the emitter gets to a label that has a snapshot, the
// address is the snapshot's position.
data Mark { address: u32 = 0, depth: u32 = 0 }

// A step that a switch leads to, and the depth of the stack that it brings.
data Arm { step: u32, depth: u8 }

// A lane of the current row, or one of the first two of the next.
type Lane = Int where 0 <= it <= lanes + 1

pub type Emitter {
  scanner: Scanner,
  pool: ConstantPool = ConstantPool(),
  routes: Routes,
  plan: Plan = Plan {},
  stack: ShortStack = ShortStack {},

  // Only the start of each list is in use. Until the end, a jump has the next free home in place of
  // an address.
  instructions: List<Instruction> = [],
  offsets: List<u32> = [],
  count: Size = 0,
  arguments: List<u32> = [],
  argument_count: Size = 0,

  // There's one for each of the output's targets.
  arms: List<Arm> = [],

  // There's one for each step, but it's only filled in after a stop.
  marks: List<Mark> = [],

  // Each has the stack's depth and then its registers, for a label that only jumps lead to.
  snapshots: List<u32> = [],

  // These are for the proof: the current function's chart, and the stack in each label's snapshot.
  chart: ProofOnly<Chart> = proof_only(no_chart()),
  saved: ProofOnly<List<List<Int>?>> = proof_only([]),
}

// It starts with room for a typical function of this size, and grows if it has to.
pub inline fn Emitter.new(code_size: Size = 0) -> Emitter {
  proved require code_size <= max_code_size
  claim never panics
  claim result.is_ready()

  steps = typical_steps(code_size)
  var emitter = Emitter { scanner: Scanner(code_size), routes: Routes(steps) }

  // Five steps typically make two instructions, and six make one item of `arguments`.
  room = steps * 2 / 5 + lanes + max_emitted + growth
  emitter.instructions.reserve_exact(room)
  emitter.offsets.reserve_exact(room)
  emitter.arguments.reserve_exact(steps / 6 + growth)
  emitter.marks.reserve_exact(steps + 2 * lanes + growth)
  emitter
}

// Returns none for bad code. It also declines a stack that's too deep, untidy at a jump, a switch
// or a label or in need of two spares, and a label whose depth it can't guess.
pub fn Emitter.translate(edit self, functions: [StackFunction], index: Size) -> RegisterFunction? {
  require index < functions.size
  proved require @is_ready()
  claim never panics
  claim terminates
  claim @is_ready()
  claim if result is some(output) {
    is_literal_translation(functions, functions[index], output)
      and is_in_proportion(output, functions[index].code)
  }

  function = functions[index]
  if function.code.size > max_code_size or function.parameter_count > function.local_count {
    return none
  }

  if not @scanner.scan(function) { return none }
  spec scanned = @scanner
  if not @pool.assign_registers(edit @scanner, function) { return none }
  spec (pooled, constants) = (@scanner, @pool.contents())
  spec steps = steps_of(@scanner)
  proof passes_show_steps(scanned, pooled, function, constants)
  if not @routes.trace(
    edit @scanner,
    functions.size,
    proof_only(function.code),
    proof_only(steps),
  ) {
    return none
  }

  @chart = proof_only(
    Chart {
      setting: Setting {
        functions,
        code: function.code,
        steps,
        local_count: function.local_count,
        first_temporary: function.local_count + constants.size,
      },
      opcodes: @scanner.opcodes,
      ways: @routes.ways_in,
    }
  )

  proof passes_make_chart(scanned, pooled, @scanner, function, constants, @chart)
  @stack.start(u32(function.local_count + @pool.constants().size))
  {
    if @scanner.has_switches {
      @follow(functions, () => true)
    } else {
      @follow(functions, () => false)
    }
  } catch _ {
    return none
  }

  targets = try @link_arms()
  if @stack.deepest > max_depth or not @link_jumps(proof_only(targets)) { return none }
  spec linked = Draft { ..@view().draft, targets }
  if @stack.uses_spare {
    @name_spare(@stack.home(@stack.deepest))
    proof renaming_keeps_trail(@chart.setting, linked, Draft {
      ..@view().draft,
      targets,
      register_count: linked.register_count + 1,
      spare: -1,
    })
  }

  output = RegisterFunction {
    parameter_count: function.parameter_count,
    local_count: function.local_count,
    constants: @pool.constants(),
    register_count: @stack.home(@stack.deepest) + u32(@stack.uses_spare),
    instructions: @instructions[..@count],
    offsets: @offsets[..@count],
    arguments: @arguments[..@argument_count],
    targets,
  }

  proof any_trail_shows_translation(Translation { functions, function, steps, output })
  output
}

// It's compiled once for each closure. Even unused, the code for a switch would slow the routine
// loop.
simd fn Emitter.follow(edit self, functions: [StackFunction], has_switches: pure fn() -> Bool)
    fails Declined {
  proved require @has_chart()
    and @chart.setting.functions == functions
    and @routes.ways_in == @chart.ways
  proved require @stack.is_sound() and @stack.depth == 0 and @stack.deepest == 0
  claim never panics
  claim terminates
  claim @has_lists() and @routes.ways_in.size == old @routes.ways_in.size
  claim if succeeds { @is_at(@chart.size()) and @stack.depth <= @stack.deepest }

  step_count = @scanner.step_count
  (@count, @argument_count) = (0, 0)
  @snapshots.clear()
  @arms.clear()
  @marks.grow_to(1, Mark {})
  @marks[0] = Mark {}
  @saved = proof_only(range_list(0, step_count + 2).map(_ => nothing_saved()))
  proof emitter_starts(@chart, @view())

  // This is the lane of the first step that hasn't been handled.
  var base: Size = 0, waiting: Lane = 0
  while base < step_count {
    invariant @routes.ways_in.size == old @routes.ways_in.size
      and @is_at(min(base + waiting, step_count))
    invariant base >= step_count or waiting == Int(@chart.takes_next(base - 1))

    if base + 2 * lanes > @marks.size {
      @make_room_for_marks(base + lanes + growth, proof_only(base + waiting))
    }

    var stops = @plan.fill(@scanner, @routes, base, @stack.first_home, u64(waiting), @chart)
    while stops != 0 {
      invariant @routes.ways_in.size == old @routes.ways_in.size
        and @is_at(base + waiting)
        and @has_plan(base)

      // The bits that are left are the stops that haven't been handled.
      invariant @chart.has_stops(base, stops, waiting) and base + waiting <= step_count
      decreases stops

      if @count + lanes + max_emitted > @instructions.size {
        @make_room(proof_only(base + waiting))
      }

      if @stack.is_tidy {
        (stops, waiting) = @emit_routine(functions, base, stops, waiting)
      }

      if stops == 0 { break }

      lane = masks.first_set_bit(stops)
      proof next_stop(@chart, base, stops, waiting, lane, masks.clear_first_set_bit(stops))
      stops = masks.clear_first_set_bit(stops)
      @emit_special(functions, base, lane, waiting, has_switches())
      waiting = lane + Int(@plan.takes_next[lane] != 0) + 1
    }

    proof row_ends(@chart, base, waiting)
    (base, waiting) = (base + lanes, Int(waiting > lanes))
  }

  proof step_is_sound(@chart, step_count - 1)
}

inline fn Emitter.add(edit self, instruction: Instruction, offset: u32) {
  @instructions[@count] = instruction
  @offsets[@count] = offset
  @count += 1
}

fn Emitter.make_room(edit self, index: ProofOnly<Int>) {
  proved require @is_at(index)
  claim never panics
  claim @is_at(index) and @count + growth <= @instructions.size

  size = @count + growth
  @instructions.grow_to(size, blank)
  @offsets.grow_to(size, 0)
}

inline fn Emitter.make_room_for_marks(edit self, size: Size, index: ProofOnly<Int>) {
  proved require @is_at(index) and size <= 2 * max_code_size
  claim never panics
  claim @is_at(index) and @marks.size >= size

  @marks.grow_to(size, Mark {})
}
