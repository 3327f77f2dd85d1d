// How the stack gets to a *label*, which is a step that a jump or a switch leads to. At a join
// every value is in its home. A label that nothing falls into gets its stack from a *snapshot*.
part of emitter

const falls_through = by_opcode(0, op => Int(op.falls_through))

inline fn Emitter.is_fallen_into(self, step: Size) -> Bool {
  step == 0 or falls_through[@scanner.opcodes[step - 1]] == 1
}

inline fn Emitter.is_join(self, label: Size) -> Bool {
  @is_fallen_into(label) or @routes.ways_in[label] != from_before
}

// Saves the stack for the targets that come later, unless the step before falls into them.
inline fn Emitter.save_snapshots(edit self, targets: [u32], step: Size, base: Size) {
  proved require @is_working() and @has_plan(base) and @view().keeps_snapshots(@chart, step + 1)
  proved require base <= step and @snapshots.size <= 9 * max_code_size
  proved require @stack.is_tidy and @stack.depth <= max_depth and targets.size <= max_entries + 1
  proved require every target in targets { can_save(@chart, @stack.registers(), target) }
  claim never panics
  claim @has_saved_for(old self, targets, targets.size, step) and @has_plan(base)

  for place, target in targets {
    invariant @has_saved_for(old self, targets, place, step) and @has_plan(base)

    proof label_is_shown(self, target, step + 1)
    if not @is_fallen_into(target) and target > step {
      @save_snapshot(target, base, proof_only(step + 1))
    }
  }
}

// The stop before such a label has to restore the stack, so it can't be routine.
inline fn Emitter.save_snapshot(edit self, target: Size, base: Size, entered: ProofOnly<Int>) {
  proved require @is_working()
    and @has_plan(base)
    and @view().keeps_snapshots(@chart, entered)
    and @snapshots.size <= 10 * max_code_size
  proved require base < entered <= target < @chart.size()
    and @chart.way(target) != 0
    and not @chart.is_fallen_into(target)
  proved require @stack.is_tidy
    and @stack.depth <= max_depth
    and (@chart.is_lone(target) or is_settled(@chart, @stack.registers()))
  claim never panics
  claim @keeps_sizes(old self) and @has_plan(base) and @view().keeps_snapshots(@chart, entered)
  claim @saved == (old @saved).with_item_at(target, @stack.registers())
    and @snapshots.size == old @snapshots.size + 1 + @stack.depth
  claim @marks.size >= old @marks.size
    and every label, mark in old @marks { label == target or @marks[label] == mark }

  @routes.ways_in[target] |= has_snapshot
  @marks.grow_to(target + 1, Mark {})
  @marks[target].address = u32(@snapshots.size)
  @snapshots.push(@stack.depth)
  @snapshots.extend(@stack.slots[..@stack.depth])
  @saved = proof_only(@saved.with_item_at(target, @stack.registers()))
  if target - 1 < base + lanes { @plan.limits[target - 1 - base] = 0 }
  prove every label in entered..@saved.size {
    if @saved[label] is some(slots) { @view().has_snapshot(@chart, label, slots) }
  }
}

// Puts every value in its home. On a tidy stack, no copy can overwrite a value that's needed.
inline fn Emitter.settle(edit self, offset: u32) {
  proved require @is_working() and @stack.is_tidy and @count + @stack.depth <= @instructions.size
  claim never panics
  claim @keeps_sizes(old self)
    and @has_made_copies(old self, offset)
    and is_settled(@chart, @stack.registers())

  for slot in 0..@stack.depth {
    invariant old @count <= @count <= old @count + slot and @has_copies(old self, offset)

    // The slots below this one are at home, and the others haven't been touched.
    invariant every other in 0..@stack.slots.size {
      @stack.slots[other]
        == if other < slot { @stack.first_home + other } else { (old @stack.slots)[other] }
    }

    invariant every register: u32 {
      owner = register - @stack.first_home
      origin(@instructions[old @count..@count], register)
        == if 0 <= owner < slot { (old @stack.slots)[owner] } else { register }
    }

    (home, register) = (@stack.home(slot), @stack.slots[slot])
    @instructions[@count] = Instruction { op: :move, a: home, b: register, c: 0 }
    @offsets[@count] = offset
    @count += Int(register != home)
    @stack.slots[slot] = home
  }
}

// Gets ready for the step after a special stop.
inline fn Emitter.enter(edit self, step: Size) fails Declined {
  proved require @has_arrived(step)
  claim never panics
  claim @keeps_sizes(old self) and @marks.size == old @marks.size
  claim if succeeds { @is_at(step) }

  proof label_is_shown(self, step, step)
  if not @stack.is_tidy { @stack.check_tidiness() }
  if @routes.ways_in[step] != 0 { @enter_label(step) }
  @marks[step] = Mark { address: u32(@count), depth: @stack.depth }
  prove not @chart.is_fallen_into(step)
    or settles(@chart.setting, @view().draft, (old self).view().point(step), @view().point(step))
  proof label_is_done(@chart, (old self).view(), @view(), step)
}

inline fn Emitter.enter_label(edit self, label: Size) fails Declined {
  proved require @has_arrived(label) and @chart.way(label) != 0
  claim never panics
  claim @keeps_sizes(old self)
  claim if succeeds {
    @is_working()
      and @stack.depth <= min(@stack.deepest, max_depth + 1)
      and (@chart.is_lone(label) or is_settled(@chart, @stack.registers()))
      and if @chart.is_fallen_into(label) {
        @has_made_copies(old self, @chart.offset(label - 1))
      } else {
        @view().draft == (old self).view().draft
          and (@view().saved_at(label) is none or @view().saved_at(label) == @stack.registers())
      }
  }

  proof label_is_shown(self, label, label)
  if falls_through[@scanner.opcodes[label - 1]] == 1 {
    if not @stack.is_tidy { fail Declined {} }
    @settle(@scanner.offsets[label - 1])
  } else if @routes.ways_in[label] & has_snapshot != 0 {
    spec slots = @view().saved_at(label) else []
    snapshot = @snapshots[@marks[label].address..]
    @stack.depth = u8(snapshot[0])
    for slot in 0..@stack.depth { @stack.slots[slot] = snapshot[1 + slot] }
    prove @stack.registers() == slots
  } else if @routes.ways_in[label] & from_before != 0 {
    @stack.depth = 0
  } else {
    // Only later jumps lead here. If it's a loop's body, its depth is that of the jump before it,
    // and if that guess is wrong, those jumps won't match it.
    for slot in 0..@stack.depth { @stack.slots[slot] = @stack.home(slot) }
  }
}
