// The loop for routine stops, where the emitter spends most of its time. It's one body that keeps
// its counts in variables and picks each field by the plan's masks, since a call or a branch on the
// kind of stop would cost more than the stop does.
part of emitter

// Handles stops up to the first that isn't routine. Returns the stops that are left, and the lane
// of the first step that hasn't been handled.
inline fn Emitter.emit_routine(
  edit self,
  functions: [StackFunction],
  base: Size,
  all_stops: u64,
  first: Lane,
) -> (u64, Lane) {
  proved require @is_at(base + first) and @stack.is_tidy and @chart.setting.functions == functions
  proved require @has_plan(base)
  proved require @chart.has_stops(base, all_stops, first) and @count + lanes <= @instructions.size
  claim never panics
  claim terminates
  claim @is_at(base + result.1) and @has_plan(base) and @chart.has_stops(base, result.0, result.1)
  claim result.0 <= all_stops
    and @count <= old @count + lanes
    and @instructions.size == old @instructions.size

  edit marks = @marks[base..][..lanes + 2]
  room = u32(@instructions.size)
  edit instructions = @instructions[..room]
  edit offsets = @offsets[..room]
  var stops = all_stops, waiting: Lane = first, count = @count
  var depth: Int = @stack.depth, deepest: Int = @stack.deepest
  while stops != 0 {
    invariant 0 <= depth <= max_depth + 1
      and 0 <= deepest <= max_depth + max_pushes
      and count <= old @count + min(waiting, lanes)
    invariant @with_counts(count, depth, deepest).is_at(base + waiting)
    decreases stops

    spec waited = @with_counts(count, depth, deepest)
    lane = masks.first_set_bit(stops)
    proof next_stop(@chart, base, stops, waiting, lane, masks.clear_first_set_bit(stops))
    @stack.slots[depth..][..max_pushes].copy_from(@plan.operands[waiting..][..max_pushes])
    top = depth + lane - waiting
    deepest = max(deepest, top)
    proof pushes_are_taken(waited, @with_counts(count, depth, deepest), base, waiting, lane)
    spec pushed = @with_counts(count, top, deepest)
    var below = top - @plan.pops[lane]
    if not (0 <= below < @plan.limits[lane]) {
      if @plan.pops[lane] != varies { break }

      // Once a call's arguments are listed, its callee and their position are its two operands.
      callee = @plan.operands[lane]
      argument_count = (functions.get(callee) else break).parameter_count
      below = top - argument_count
      start = @argument_count
      if argument_count > usual_arguments
          or not (0 <= below < @plan.limits[lane])
          or start + 1 + usual_arguments > @arguments.size {
        break
      }

      @arguments[start] = argument_count
      @arguments[start + 1..][..usual_arguments].copy_from(@stack.slots[below..][..usual_arguments])
      @argument_count = start + 1 + argument_count
      (@stack.slots[below], @stack.slots[below + 1]) = (callee, u32(start))
      deepest = max(deepest, below + 1)
    }

    spec listed = @with_counts(count, top, deepest)
    prove listed.has_listed(pushed, base + lane, below)
    a = @plan.a_bases[lane] + (u32(below) & @plan.a_masks[lane])
    b = @stack.slots[below] & @plan.b_masks[lane]
    c = @stack.slots[below + 1] & @plan.c_masks[lane]
    proof masks_make_work(pushed, listed, base, lane, below, Instruction {
      op: @plan.op(lane),
      a,
      b,
      c,
    })

    @stack.slots[below] = a
    depth = below + Int(@plan.pushes[lane] != 0)

    instructions[count] = Instruction { op: @plan.op(lane), a, b, c }
    offsets[count] = @plan.offsets[lane]
    count += Int((a ^ b) >= @plan.thresholds[lane])
    waiting = lane + 1 + Int(@plan.takes_next[lane] != 0)
    marks[waiting] = Mark { address: u32(count), depth: u32(depth) }
    stops = masks.clear_first_set_bit(stops)
    proof routine_stop_is_done(
      pushed,
      listed,
      @with_counts(count, depth, deepest),
      base + lane,
      below,
      Instruction { op: @plan.op(lane), a, b, c },
    )
  }

  (@count, @stack.depth, @stack.deepest) = (count, u8(depth), u8(deepest))
  (stops, waiting)
}
