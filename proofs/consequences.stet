// Proves that a translation with a complete trail keeps the other promises in rules/output.stet.
import ../core/decoder { is_jump, leads_to, position_at, target_is_a_step }
import ../core/flow { pops_of }
import ../core/register_code { RegisterFunction }
import ../core/stack_code { StackFunction }
import ../rules/bytecode { has_target_at, is_start, offset_of }
import ../rules/faults { Path, can_reach, depth_before, goes_on, is_valid, leads_there, pops_at }
import ../rules/output { comes_from, is_contained, is_in_range, is_target, maps_back }
import ./simulation { Translation, has_every_event, step_is_read, trail_shows_same_behavior }
import ./trail {
  Draft, Point, Setting, arms_before, follows, has_switched, is_complete, is_landing, is_trail,
  performs, settles, switches_land,
}

// This is what each translator makes, before any jump is passed over. passing.stet goes on from
// here.
pub spec fn is_literal_translation(
  functions: [StackFunction],
  function: StackFunction,
  output: RegisterFunction,
) -> Bool {
  is_valid(functions, function)
    and output.parameter_count == function.parameter_count
    and output.local_count == function.local_count
    and has_every_event(functions, function, output)
    and is_contained(output, functions)
    and maps_back(output, function.code)
}

pub proof fn trail_shows_translation(translation: Translation, trail: [Point]) {
  require is_finished(translation, trail)
  claim is_literal_translation(translation.functions, translation.function, translation.output)

  Translation { functions, function, output, .. } = translation
  trail_shows_same_behavior(translation, trail)
  trail_shows_validity(translation, trail)
  trail_ends_in_an_exit(translation, trail)
  prove every address in 0..output.instructions.size { is_good(translation, address) } by {
    instruction_is_good(translation, trail, trail.size - 1, address)
  }
}

pub spec fn is_finished(translation: Translation, trail: [Point]) -> Bool {
  translation.is_set_up() and is_complete(translation.setting(), translation.draft(), trail)
}

// A trail only goes forward, and a jump's target is followed by an instruction.
pub proof fn trail_is_in_order(
  setting: Setting,
  draft: Draft,
  trail: [Point],
  earlier: Int,
  later: Int,
) {
  require is_trail(setting, draft, trail), 0 <= earlier <= later < trail.size
  decreases later - earlier
  claim trail[earlier].step <= trail[later].step and trail[earlier].address <= trail[later].address
  claim if trail[earlier].is_live and not trail[later].is_live {
    trail[earlier].address < trail[later].address
  }

  if earlier < later {
    trail_is_in_order(setting, draft, trail, earlier, later - 1)
    point_follows(setting, draft, trail, later)
  }
}

pub proof fn point_follows(setting: Setting, draft: Draft, trail: [Point], place: Int) {
  require is_trail(setting, draft, trail), 0 <= place < trail.size
  claim trail[0] == Point { step: 0, address: 0, slots: [] }
  claim place == 0 or follows(setting, draft, trail[place - 1], trail[place])
}

proof fn trail_ends_in_an_exit(translation: Translation, trail: [Point]) {
  require is_finished(translation, trail)
  claim translation.output.instructions.last() is some(last)
    and last.op is :jump | :ret | :trap | :switch

  (setting, draft) = (translation.setting(), translation.draft())
  point_follows(setting, draft, trail, trail.size - 1)
}

spec fn is_good(translation: Translation, address: Int) -> Bool {
  opaque

  output = translation.output
  instruction = output.instructions.get(address) else return false
  offset = output.offsets.get(address) else return false
  is_in_range(instruction, output, translation.functions)
    and comes_from(instruction, translation.function.code, offset)
}

proof fn instruction_is_good(translation: Translation, trail: [Point], place: Int, address: Int) {
  require is_finished(translation, trail),
    0 <= place < trail.size,
    0 <= address < trail[place].address
  decreases place
  claim is_good(translation, address)

  (setting, draft) = (translation.setting(), translation.draft())
  point_follows(setting, draft, trail, place)
  (from, to) = (trail[place - 1], trail[place])
  if address < from.address {
    instruction_is_good(translation, trail, place - 1, address)
  } else if to.step == from.step {
    settling_copy_is_good(translation, from, to, address)
  } else if address < to.address - 1 {
    earlier_copy_is_good(translation, from, to, address)
  } else {
    prove every target in 0..trail.size {
      not trail[target].is_live or trail[target].address < draft.instructions.size
    } by {
      trail_is_in_order(setting, draft, trail, target, trail.size - 1)
    }

    if has_switched(setting, to) { unfold switches_land(setting, draft, trail) }
    work_is_good(translation, from, to)
  }
}

proof fn step_starts(translation: Translation, index: Int) {
  require translation.is_set_up(), 0 <= index < translation.steps.size
  claim is_start(translation.function.code, translation.steps[index].offset)
}

proof fn settling_copy_is_good(translation: Translation, from: Point, to: Point, address: Int) {
  require translation.is_set_up(), settles(translation.setting(), translation.draft(), from, to)
  require from.address <= address < to.address
  claim is_good(translation, address)

  prove every index, step in translation.steps {
    if leads_to(translation.function.code, step, from.step) {
      is_target(translation.function.code, offset_of(translation.function.code, from.step))
    }
  } by {
    step_is_read(translation, index)
  }
}

proof fn earlier_copy_is_good(translation: Translation, from: Point, to: Point, address: Int) {
  require translation.is_set_up(), performs(translation.setting(), translation.draft(), from, to)
  require from.address <= address < to.address - 1
  claim is_good(translation, address)

  step_is_read(translation, to.step - 1)
  if to.step < translation.steps.size { step_is_read(translation, to.step) }
  if to.step + 1 < translation.steps.size { step_is_read(translation, to.step + 1) }
}

proof fn work_is_good(translation: Translation, from: Point, to: Point) {
  require translation.is_set_up(), performs(translation.setting(), translation.draft(), from, to)
  require translation.steps.get(to.step - 1) is some(last)
    and translation.output.instructions.get(to.address - 1) is some(work)
    and (not is_jump(last.op) or work.a < translation.output.instructions.size)
    and (last.op is not :switch or every place in 0..arms_before(translation.setting(), to).size {
      translation.output.targets.get(work.c + place) is some(address)
        and address < translation.output.instructions.size
    })

  claim is_good(translation, to.address - 1)

  if to.step + 1 < translation.steps.size { step_is_read(translation, to.step + 1) }
  work = translation.output.instructions[to.address - 1]
  prove is_in_range(work, translation.output, translation.functions)
}

// The step is run between this point and the next, on a stack of this depth.
spec fn is_run_at(trail: [Point], place: Int, step: Int, depth: Int) -> Bool {
  from = trail.get(place) else return false
  to = trail.get(place + 1) else return false
  from.is_live
    and from.step <= step < to.step
    and depth == if step == from.step { from.slots.size } else { to.slots.size + 1 }
}

spec fn is_run(trail: [Point], step: Int, depth: Int) -> Bool {
  any place in 0..trail.size { is_run_at(trail, place, step, depth) }
}

proof fn live_point_is_run(translation: Translation, trail: [Point], place: Int) {
  require is_finished(translation, trail), 0 <= place < trail.size, trail[place].is_live
  decreases trail.size - place
  claim is_run(trail, trail[place].step, trail[place].slots.size)

  if trail[place + 1].step == trail[place].step { live_point_is_run(translation, trail, place + 1) }
}

// A step that's run has its operands, and the steps that it leads to are run too.
proof fn runs_go_on(translation: Translation, trail: [Point], place: Int, index: Int, depth: Int) {
  require is_finished(translation, trail), is_run_at(trail, place, index, depth)
  claim 0 <= index < translation.steps.size

  spec step = translation.steps[index]
  spec left = depth - pops_of(translation.functions, step)
  claim left >= 0
  claim if step.op.falls_through { is_run(trail, index + 1, left + step.op.pushes) }
  claim every target in 0..translation.steps.size + 1 {
    not leads_to(translation.function.code, step, target)
      or is_run(trail, target, left + step.op.pushes)
  }

  (setting, draft) = (translation.setting(), translation.draft())
  (from, to) = (trail[place], trail[place + 1])
  point_follows(setting, draft, trail, place + 1)
  if index + 1 < to.step { prove is_run_at(trail, place, index + 1, to.slots.size + 1) }
  if to.is_live { live_point_is_run(translation, trail, place + 1) }
  prove every target in 0..trail.size {
    if is_landing(setting, draft, to, trail[target]) {
      is_run(trail, trail[target].step, to.slots.size)
    }
  } by {
    live_point_is_run(translation, trail, target)
  }

  if step.op is :switch { arms_are_run(translation, trail, place + 1) }
}

proof fn arms_are_run(translation: Translation, trail: [Point], place: Int) {
  require is_finished(translation, trail), 0 <= place < trail.size
  require has_switched(translation.setting(), trail[place])
  claim every arm in arms_before(translation.setting(), trail[place]) {
    is_run(trail, arm, trail[place].slots.size)
  }

  prove every target, point in trail {
    if point.is_live { is_run(trail, point.step, point.slots.size) }
  } by {
    live_point_is_run(translation, trail, target)
  }
}

spec fn has_run(translation: Translation, trail: [Point], offset: Int, depth: Int) -> Bool {
  any index, step in translation.steps { step.offset == offset and is_run(trail, index, depth) }
}

proof fn paths_are_run(
  translation: Translation,
  trail: [Point],
  offset: Int,
  depth: Int,
  length: Int,
) {
  require is_finished(translation, trail)
  require leads_there(translation.functions, translation.function.code, offset, depth, length)
  decreases length
  claim has_run(translation, trail, offset, depth)

  (functions, code) = (translation.functions, translation.function.code)
  if length <= 0 {
    live_point_is_run(translation, trail, 0)
    run_step_is_there(translation, trail, 0, 0)
  } else {
    prove every from in 0..code.size {
      if goes_on(code, from, offset, depth)
          and leads_there(
            functions,
            code,
            from,
            depth_before(functions, code, from, depth),
            length - 1,
          ) {
        has_run(translation, trail, offset, depth)
      }
    } by {
      before = depth_before(functions, code, from, depth)
      paths_are_run(translation, trail, from, before, length - 1)
      prove every index, step in translation.steps {
        if step.offset == from and is_run(trail, index, before) {
          has_run(translation, trail, offset, depth)
        }
      } by {
        step_is_read(translation, index)
        run_step_is_there(translation, trail, index, before)
        if has_target_at(code, from, offset) {
          target_is_a_step(code, step, translation.steps.size, offset)
          run_step_is_there(translation, trail, position_at(code, offset), depth)
        } else {
          run_step_is_there(translation, trail, index + 1, depth)
        }
      }
    }
  }
}

proof fn run_step_is_there(translation: Translation, trail: [Point], index: Int, depth: Int) {
  require is_finished(translation, trail), is_run(trail, index, depth)
  claim runs_well(translation, trail, index, depth)
  claim has_run(translation, trail, offset_of(translation.function.code, index), depth)

  prove every place in 0..trail.size {
    if is_run_at(trail, place, index, depth) { runs_well(translation, trail, index, depth) }
  } by {
    runs_go_on(translation, trail, place, index, depth)
  }
}

spec fn runs_well(translation: Translation, trail: [Point], index: Int, depth: Int) -> Bool {
  step = translation.steps.get(index) else return false
  left = depth - pops_of(translation.functions, step)
  left >= 0
    and (not step.op.falls_through or is_run(trail, index + 1, left + step.op.pushes))
    and every target in 0..translation.steps.size + 1 {
      not leads_to(translation.function.code, step, target)
        or is_run(trail, target, left + step.op.pushes)
    }
}

proof fn step_has_one_depth(
  translation: Translation,
  trail: [Point],
  index: Int,
  one: Int,
  other: Int,
) {
  require is_finished(translation, trail), is_run(trail, index, one), is_run(trail, index, other)
  claim one == other

  prove every earlier in 0..trail.size, later in 0..trail.size {
    if earlier <= later { trail[earlier].step <= trail[later].step }
  } by {
    trail_is_in_order(translation.setting(), translation.draft(), trail, earlier, later)
  }
}

proof fn reached_offset_is_run(translation: Translation, trail: [Point], offset: Int, depth: Int) {
  require is_finished(translation, trail),
    can_reach(translation.functions, translation.function.code, offset, depth)
  claim has_run(translation, trail, offset, depth)
  claim offset < translation.function.code.size
    and depth >= pops_at(translation.functions, translation.function.code, offset)

  prove every path: Path {
    if leads_there(translation.functions, translation.function.code, offset, depth, path.length) {
      has_run(translation, trail, offset, depth)
    }
  } by {
    paths_are_run(translation, trail, offset, depth, path.length)
  }

  prove every index in 0..translation.steps.size {
    if is_run(trail, index, depth) and translation.steps[index].offset == offset {
      offset < translation.function.code.size
        and depth >= pops_at(translation.functions, translation.function.code, offset)
    }
  } by {
    run_step_is_there(translation, trail, index, depth)
  }
}

// A jump or a switch that's reached leads to steps that are run, and so not to the end of the code.
proof fn reached_jump_stays_inside(
  translation: Translation,
  trail: [Point],
  offset: Int,
  depth: Int,
) {
  spec code = translation.function.code

  require is_finished(translation, trail), can_reach(translation.functions, code, offset, depth)

  claim not has_target_at(code, offset, code.size)

  reached_offset_is_run(translation, trail, offset, depth)
  prove every index, step in translation.steps {
    if step.offset == offset and is_run(trail, index, depth) {
      not has_target_at(code, offset, code.size)
    }
  } by {
    run_step_is_there(translation, trail, index, depth)
    if has_target_at(code, offset, code.size) {
      target_is_a_step(code, step, translation.steps.size, code.size)
      run_step_is_there(
        translation,
        trail,
        position_at(code, code.size),
        depth - pops_of(translation.functions, step) + step.op.pushes,
      )
    }
  }
}

proof fn trail_shows_validity(translation: Translation, trail: [Point]) {
  require is_finished(translation, trail)
  claim is_valid(translation.functions, translation.function)

  (functions, code) = (translation.functions, translation.function.code)
  prove every offset: Int, depth: Int {
    if can_reach(functions, code, offset, depth) {
      has_run(translation, trail, offset, depth)
        and offset < code.size
        and depth >= pops_at(functions, code, offset)
    }
  } by {
    reached_offset_is_run(translation, trail, offset, depth)
  }

  prove every offset: Int, depth: Int {
    if can_reach(functions, code, offset, depth) { not has_target_at(code, offset, code.size) }
  } by {
    reached_jump_stays_inside(translation, trail, offset, depth)
  }

  prove every index: Int, one: Int, other: Int {
    if is_run(trail, index, one) and is_run(trail, index, other) { one == other }
  } by {
    step_has_one_depth(translation, trail, index, one, other)
  }

  prove every index in 0..translation.steps.size { is_start(code, offset_of(code, index)) } by {
    step_starts(translation, index)
  }

  prove every index in 0..translation.steps.size, target: u32 {
    if has_target_at(code, offset_of(code, index), target) {
      is_start(code, target) or target == code.size
    }
  } by {
    step_is_read(translation, index)
    target_is_a_step(code, translation.steps[index], translation.steps.size, target)
  }

  prove every position in 0..code.size {
    offset_of(code, position) >= code.size or position < translation.steps.size
  }
}
