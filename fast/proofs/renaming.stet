// Proves that giving the spare a register of its own leaves a trail complete.
import ../../core/register_code { Instruction }
import ../../proofs/consequences { trail_is_in_order }
import ../../proofs/trail {
  Draft, Point, Setting, Trail, absorbs, follows, has_trail, is_complete, is_copy, is_landing,
  is_register, origin, performs, settles, switches_land,
}
import ../../rules/machines { source_at }

// The spare has become the register after the last.
pub spec fn is_renamed(before: Draft, now: Draft) -> Bool {
  now.register_count == before.register_count + 1
    and now.spare == -1
    and now.offsets == before.offsets
    and now.targets == before.targets
    and now.instructions.size == before.instructions.size
    and now.arguments.size == before.arguments.size
    and (every address, instruction in before.instructions {
      is_renamed_instruction(
        instruction,
        now.instructions[address],
        before.spare,
        before.register_count,
      )
    })
    and every position, register in before.arguments {
      now.arguments[position] == name_in(before, register)
    }
}

pub spec fn is_renamed_instruction(
  before: Instruction,
  now: Instruction,
  spare: Int,
  register: Int,
) -> Bool {
  now.op == before.op
    and now.a == (if before.a == spare { register } else { before.a })
    and now.b == (if before.b == spare and before.op is not :call { register } else { before.b })
    and now.c == if before.c == spare { register } else { before.c }
}

spec fn name_in(draft: Draft, register: Int) -> Int {
  if register == draft.spare { draft.register_count } else { register }
}

// Nothing but the spare has its number.
pub spec fn can_rename(setting: Setting, draft: Draft) -> Bool {
  0 <= setting.first_temporary <= draft.register_count < draft.spare
    and max(max(draft.instructions.size, draft.arguments.size), 255) < draft.spare
    and draft.targets.size < draft.spare
    and every step in setting.steps {
      step.op is :call | :jump | :jump_if | :jump_unless
        or (step.op is :switch and step.operand < draft.spare)
        or step.operand < setting.first_temporary
        or step.op.operand is :nothing
    }
}

spec fn renamed(draft: Draft, point: Point) -> Point {
  Point { ..point, slots: point.slots.map(register => name_in(draft, register)) }
}

pub proof fn renaming_keeps_trail(setting: Setting, before: Draft, now: Draft) {
  require has_trail(setting, before), can_rename(setting, before), is_renamed(before, now)
  claim has_trail(setting, now)

  prove every trail: Trail {
    if is_complete(setting, before, trail.points) { has_trail(setting, now) }
  } by {
    renamed_trail_is_complete(setting, before, now, trail.points)
  }
}

proof fn renamed_trail_is_complete(setting: Setting, before: Draft, now: Draft, trail: [Point]) {
  require is_complete(setting, before, trail), can_rename(setting, before), is_renamed(before, now)
  claim has_trail(setting, now)

  points = trail.map(point => renamed(before, point))
  prove every place in 1..trail.size {
    follows(setting, now, points[place - 1], points[place])
  } by {
    (from, to) = (trail[place - 1], trail[place])
    if settles(setting, before, from, to) { renamed_settles(setting, before, now, from, to) }
    if absorbs(setting, from, to) { renamed_absorbs(setting, before, from, to) }
    if performs(setting, before, from, to) { renamed_performs(setting, before, now, from, to) }
  }

  prove every jump in 0..trail.size, target in 0..trail.size {
    if is_landing(setting, before, trail[jump], trail[target]) {
      is_landing(setting, now, points[jump], points[target])
    }
  } by {
    trail_is_in_order(setting, before, trail, target, trail.size - 1)
  }

  renamed_switches_land(setting, before, now, trail, points)
}

proof fn renamed_switches_land(
  setting: Setting,
  before: Draft,
  now: Draft,
  trail: [Point],
  points: [Point],
) {
  require switches_land(setting, before, trail),
    can_rename(setting, before),
    is_renamed(before, now)
  require points.size == trail.size,
    every place, point in points { point == renamed(before, trail[place]) }
  claim switches_land(setting, now, points)
}

proof fn origin_is_renamed(
  setting: Setting,
  before: Draft,
  now: Draft,
  start: Int,
  end: Int,
  register: Int,
) {
  require can_rename(setting, before),
    is_renamed(before, now),
    0 <= start <= end <= before.instructions.size
  require is_register(before, register),
    every address in start..end { is_copy(setting, before, before.instructions[address]) }
  decreases end
  claim origin(now.instructions[start..end], name_in(before, register))
    == name_in(before, origin(before.instructions[start..end], register))

  if start < end {
    last = before.instructions[end - 1]
    origin_is_renamed(
      setting,
      before,
      now,
      start,
      end - 1,
      if last.a == register { last.b } else { register },
    )
  }
}

proof fn renamed_settles(setting: Setting, before: Draft, now: Draft, from: Point, to: Point) {
  require can_rename(setting, before), is_renamed(before, now), settles(setting, before, from, to)
  claim settles(setting, now, renamed(before, from), renamed(before, to))

  prove every slot, register in to.slots {
    origin(now.instructions[from.address..to.address], name_in(before, register))
      == name_in(before, from.slots[slot])
  } by {
    origin_is_renamed(setting, before, now, from.address, to.address, register)
  }
}

proof fn renamed_absorbs(setting: Setting, before: Draft, from: Point, to: Point) {
  require can_rename(setting, before), absorbs(setting, from, to)
  claim absorbs(setting, renamed(before, from), renamed(before, to))
}

proof fn renamed_performs(setting: Setting, before: Draft, now: Draft, from: Point, to: Point) {
  require can_rename(setting, before), is_renamed(before, now), performs(setting, before, from, to)
  claim performs(setting, now, renamed(before, from), renamed(before, to))

  unfold performs(setting, before, from, to)
  end = to.address - 1
  prove every register in 0..before.spare + 1 {
    if is_register(before, register) {
      origin(now.instructions[from.address..end], name_in(before, register))
        == name_in(before, origin(before.instructions[from.address..end], register))
    }
  } by {
    origin_is_renamed(setting, before, now, from.address, end, register)
  }

  prove every place in 0..255 {
    source_at(now.instructions[end], now.arguments, place)
      == name_in(before, source_at(before.instructions[end], before.arguments, place))
  }
}
