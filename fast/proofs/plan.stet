// What a plan says about each step.
part of plan

pub spec fn Plan.describes_row(self, chart: Chart, base: Int) -> Bool {
  every lane in 0..lanes {
    base + lane >= chart.size() or @describes(chart, base + lane, lane)
  }
}

pub spec fn Plan.describes(self, chart: Chart, index: Int, lane: Int) -> Bool {
  require 0 <= lane < lanes

  op = chart.op(index)
  popped: Int = if op == :call { varies } else { op?.pops else 0 }
  last = chart.end(index) - 1
  a_base = if op is none {
    0
  } else if chart.homes(index) {
    chart.setting.first_temporary
  } else {
    chart.operand(last)
  }

  threshold = if op == :set or chart.settles(index) {
    1
  } else {
    mask(chart.register_op(index) is :move)
  }

  (@takes_next[lane] != 0) == chart.takes_next(index)
    and register_ops[@ops[lane]] == chart.register_op(index)
    and @pops[lane] == popped
    and (@pushes[lane] != 0) == ((op?.pushes else 0) > 0 and not chart.takes_next(index))
    and @limits[lane] <= chart.limit(index)
    and (op is none or chart.jumps(index) or @operands[lane] == chart.operand(index))
    and (op is none
      or @offsets[lane] == chart.offset(if chart.assigns(index) { index } else { last }))
    and @a_bases[lane] == a_base
    and @a_masks[lane] == mask(chart.homes(index))
    and @b_masks[lane] == mask(popped >= 1 or chart.settles(index))
    and @c_masks[lane] == mask(popped >= 2)
    and @thresholds[lane] == threshold
}

spec fn Pairs.describes(self, chart: Chart, index: Int, lane: Int) -> Bool {
  require 0 <= lane < lanes

  combines = chart.combined(index) is not none
  @hands_to(lane, :set) == chart.assigns(index)
    and @combines(lane, :jump_if) == (combines and chart.op(index + 1) == :jump_if)
    and @combines(lane, :jump_unless) == (combines and chart.op(index + 1) == :jump_unless)
    and @settles(lane) == chart.settles(index)
}

spec fn Plan.has_fields(self, pairs: Pairs, operands: [u32], first_home: u32, lane: Int) -> Bool {
  require 0 <= lane < lanes and operands.size > lanes

  byte = pairs.this[lane] % lanes
  (assigns, settles) = (pairs.hands_to(lane, :set), pairs.settles(lane))
  homes = (pairs.gives_result[lane] != 0 and not assigns) or jumps[byte] != 0 or settles
  @operands[lane] == operands[lane]
    and @a_bases[lane] == (if homes { first_home } else { operands[lane + Int(assigns)] })
    and @a_masks[lane] == mask(homes)
    and @b_masks[lane] == mask(pops[byte] >= 1 or settles)
    and @c_masks[lane] == mask(pops[byte] >= 2)
    and @thresholds[lane] == if settles { 1 } else { widen(thresholds[byte]) }
}

spec fn mask(is_set: Bool) -> Int {
  if is_set { u32.max_value() } else { 0 }
}

// The tables agree with the chart.
proof fn tables_fit(chart: Chart, scanner: Scanner, index: Int) {
  require chart.is_shown_by(scanner), 0 <= index < chart.size()

  spec byte = scanner.opcodes[index]
  spec op = chart.op(index)
  claim chart.is_step_shown(scanner, index) and chart.is_step_shown(scanner, index + 1)
  claim byte <= dead and (byte <= Int(StackOp.get)) == chart.pushes(index)
  claim (results[byte] != 0) == chart.has_result(index) and (jumps[byte] != 0) == chart.jumps(index)
  claim pops[byte] == (if op == :call { varies } else { op?.pops else 0 })
    and pushes[byte] == (op?.pushes else 0)
  claim register_ops[usual_ops[byte]] == (counterpart(op else :drop) else :move)
  claim thresholds[byte]
    == if op == :set { 1 } else if counterpart(op else :drop) is none { 255 } else { 0 }
  claim limits[byte]
    == if op is some(:dup | :swap | :over | :rot | :switch) {
      0
    } else if op is some(:set | :jump | :jump_if | :jump_unless | :ret | :trap) {
      1
    } else {
      max_depth
    }

  claim if comparisons[byte] == 0 {
    combination(op else :drop, :jump_if) is none
  } else {
    combination(op else :drop, :jump_if) == register_ops[ops_if[byte]]
      and combination(op else :drop, :jump_unless) == register_ops[ops_unless[byte]]
  }
}

// The seven lanes before this one are set.
spec fn ends_a_full_run(bits: u64, lane: Int) -> Bool {
  has_bit(bits, lane - 1)
    and has_bit(bits, lane - 2)
    and has_bit(bits, lane - 3)
    and has_bit(bits, lane - 4)
    and has_bit(bits, lane - 5)
    and has_bit(bits, lane - 6)
    and has_bit(bits, lane - 7)
}
