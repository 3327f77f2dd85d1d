// A *chart* is all that the fast translator's earlier passes have found out about a function. The
// claims about the plan and the emitter are in its terms.
import ../../core/decoder { arms_at, is_jump, is_label, is_push, max_code_size }
import ../../core/flow { pops_of }
import ../../core/register_code { RegisterOp }
import ../../core/stack_code { StackOp }
import ../../proofs/trail { Setting, bytes_before }
import ../../rules/machines { counterpart }
import ../../rules/output { combination }
import ../plan { max_depth, max_pushes }
import ../routes { dead, from_before, is_live, is_routed, is_step_routed, is_way_in }
import ../rows { lanes }
import ../scanner { Scanner }

// The opcodes have the dead steps marked, and the ways in are as the routes left them.
pub spec data Chart { setting: Setting, opcodes: List<u8>, ways: List<u8> }

pub spec fn Chart.size(self) -> Int { @setting.steps.size }

// This is none if the step is dead.
pub spec fn Chart.op(self, index: Int) -> StackOp? {
  if is_live(@setting.steps, @opcodes, index) { @setting.steps[index].op } else { none }
}

pub spec fn Chart.operand(self, index: Int) -> Int { @setting.steps.get(index)?.operand else 0 }

pub spec fn Chart.offset(self, index: Int) -> Int { @setting.steps.get(index)?.offset else 0 }

pub spec fn Chart.way(self, index: Int) -> Int { @ways.get(index) else 0 }

pub spec fn Chart.jumps(self, index: Int) -> Bool { @op(index) is some(op) and is_jump(op) }

pub spec fn Chart.arms(self, index: Int) -> List<Int> { arms_at(@setting.code, @offset(index)) }

// It's a live jump or switch, with this target.
pub spec fn Chart.leads_to(self, index: Int, target: Int) -> Bool {
  is_way_in(@setting.code, @setting.steps, @opcodes, index, target)
}

pub spec fn Chart.pushes(self, index: Int) -> Bool {
  @op(index) is some(op) and (is_push(op) or op is :get)
}

pub spec fn Chart.is_fallen_into(self, index: Int) -> Bool {
  index == 0 or (@op(index - 1) is some(op) and op.falls_through)
}

// Its only way in is one forward jump or switch, so it isn't a join.
pub spec fn Chart.is_lone(self, index: Int) -> Bool {
  @way(index) == from_before and not @is_fallen_into(index)
}

pub spec fn Chart.has_result(self, index: Int) -> Bool {
  @op(index) is some(op) and op.pushes == 1 and counterpart(op) is not none
}

pub spec fn Chart.assigns(self, index: Int) -> Bool {
  @has_result(index) and @way(index + 1) == 0 and @op(index + 1) == :set
}

pub spec fn Chart.combined(self, index: Int) -> RegisterOp? {
  if @way(index + 1) != 0 { none } else { combination(try @op(index), try @op(index + 1)) }
}

pub spec fn Chart.takes_next(self, index: Int) -> Bool {
  @assigns(index) or @combined(index) is not none
}

// The step after a stop and any that it takes along.
pub spec fn Chart.end(self, index: Int) -> Int { index + 1 + Int(@takes_next(index)) }

pub spec fn Chart.register_op(self, index: Int) -> RegisterOp {
  op = @op(index) else return :move
  @combined(index) else (counterpart(op) else :move)
}

// A push just before a label goes straight to its home.
pub spec fn Chart.settles(self, index: Int) -> Bool { @pushes(index) and @way(index + 1) != 0 }

// The field a is a home.
pub spec fn Chart.homes(self, index: Int) -> Bool {
  (@has_result(index) and not @assigns(index)) or @jumps(index) or @settles(index)
}

// A stop can only be routine if it leaves fewer values than this below its operands.
pub spec fn Chart.limit(self, index: Int) -> Int {
  op = @op(index)
  if op is some(:dup | :swap | :over | :rot | :switch) { return 0 }
  is_tight = op is some(:set | :jump | :jump_if | :jump_unless | :ret | :trap)
  if is_tight or @takes_next(index) or @way(index + 1) != 0 { 1 } else { max_depth }
}

pub spec fn Chart.is_sound(self) -> Bool {
  opaque

  is_routed(@setting.code, @setting.steps, @opcodes, @ways)
    and 0 <= @setting.first_temporary <= 2 * max_code_size
    and @size() <= max_code_size
    and every index in 0..@size() { @is_in_place(index) }
}

pub spec fn Chart.is_in_place(self, index: Int) -> Bool {
  step = @setting.steps.get(index) else return true
  step.offset == bytes_before(@setting.steps, index)
    and bytes_before(@setting.steps, index + 1) <= max_code_size
    and match step.op.operand {
      :nothing => step.operand == 0
      :target | :function => true
      :entry_count => @arms(index).size == step.operand + 1
      else => step.operand < @setting.first_temporary
    }
}

pub proof fn step_is_sound(chart: Chart, index: Int) {
  require chart.is_sound(), 0 <= index <= chart.size() + 1
  claim chart.is_in_place(index)
    and is_step_routed(chart.setting.code, chart.setting.steps, chart.opcodes, chart.ways, index)
  claim chart.op(0) is not none
    and chart.size() <= max_code_size
    and 0 <= chart.setting.first_temporary <= 2 * max_code_size
  claim chart.way(index) == 0 or is_label(chart.setting.code, chart.setting.steps, index)
}

pub proof fn stop_ends_in_jump(chart: Chart, index: Int) {
  require chart.register_op(index).shape is :jump | :branch | :compare
  claim chart.jumps(chart.end(index) - 1)
  claim chart.op(index) is some(op) and op.pops <= 2
}

pub proof fn lone_label_has_one_jump(chart: Chart, one: Int, other: Int, label: Int) {
  require chart.is_sound(), chart.leads_to(one, label), chart.leads_to(other, label)
  claim one == other or not chart.is_lone(label)

  step_is_sound(chart, one)
}

pub spec fn Chart.is_shown_by(self, scanner: Scanner) -> Bool {
  scanner.is_ready()
    and scanner.step_count == @size()
    and scanner.shows_arms(@setting.code, @setting.steps)
    and @size() + 2 * lanes <= scanner.opcodes.size
    and every index in 0..@size() + 2 { @is_step_shown(scanner, index) }
}

pub spec fn Chart.is_step_shown(self, scanner: Scanner, index: Int) -> Bool {
  byte = scanner.opcodes.get(index) else return false
  operand = scanner.operands.get(index) else return false
  if index >= @size() { return byte == dead or byte == Int(StackOp.trap) }
  op = @op(index) else return byte == dead and operand == 0
  byte == Int(op)
    and scanner.offsets.get(index) == @offset(index)
    and if is_jump(op) {
      scanner.can_find(operand) and scanner.position_of(operand) == @operand(index)
    } else {
      operand == @operand(index)
    }
}

// It's a push that the next stop can take care of.
pub spec fn Chart.can_wait(self, index: Int) -> Bool { @pushes(index) and @way(index + 1) == 0 }

pub spec fn Chart.is_stop(self, base: Int, lane: Int) -> Bool {
  index = base + lane
  is_one_too_many = lane >= max_pushes - 1
    and every earlier in index + 1 - max_pushes..index { @can_wait(earlier) }
  not @takes_next(index - 1) and (lane == lanes - 1 or not @can_wait(index) or is_one_too_many)
}

// The bits are the row's stops from the lane that's waiting on.
pub spec fn Chart.has_stops(self, base: Int, stops: u64, waiting: Int) -> Bool {
  opaque

  0 <= base
    and 0 <= waiting <= lanes + 1
    and base + waiting <= @size()
    and not @takes_next(base + waiting - 1)
    and (waiting <= lanes or @takes_next(base + lanes - 1))
    and every lane in 0..lanes {
      has_bit(stops, lane) == (lane >= waiting and base + lane < @size() and @is_stop(base, lane))
    }
}

pub proof fn next_stop(chart: Chart, base: Int, stops: u64, waiting: Int, lane: Int, rest: u64) {
  require chart.has_stops(base, stops, waiting),
    has_bit(stops, lane),
    every earlier in 0..lane { not has_bit(stops, earlier) }
  require every other in 0..lanes {
    has_bit(rest, other) == (has_bit(stops, other) and other != lane)
  }

  claim chart.can_reach_stop(base, waiting, lane)
  claim chart.has_stops(base, rest, chart.end(base + lane) - base)

  unfold chart.has_stops(base, stops, waiting)
  pushes_wait(chart, base, stops, waiting, lane)
}

proof fn pushes_wait(chart: Chart, base: Int, stops: u64, waiting: Int, lane: Int) {
  require chart.has_stops(base, stops, waiting),
    waiting <= lane <= lanes,
    base + lane <= chart.size()
  require every earlier in 0..lane { not has_bit(stops, earlier) }
  decreases lane - waiting
  claim every index in base + waiting..base + lane { chart.can_wait(index) }
  claim lane == waiting or lane < lanes

  if lane > waiting { pushes_wait(chart, base, stops, waiting, lane - 1) }
}

pub proof fn row_ends(chart: Chart, base: Int, waiting: Int) {
  require chart.is_sound(), chart.has_stops(base, 0, waiting)
  claim base + waiting == chart.size() or waiting == lanes + Int(chart.takes_next(base + lanes - 1))
  claim base + waiting <= chart.size()

  if waiting < lanes {
    pushes_wait(chart, base, 0, waiting, min(lanes, chart.size() - base))
  }
}

// Only pushes that can wait come between the lanes.
pub spec fn Chart.can_reach_stop(self, base: Int, waiting: Int, lane: Int) -> Bool {
  0 <= base
    and 0 <= waiting <= lane < min(waiting + max_pushes, lanes)
    and @end(base + lane) <= @size()
    and every index in base + waiting..base + lane { @can_wait(index) }
}

// The step of the `set` that a step's result goes straight to.
pub spec fn Chart.assignment_after(self, index: Int) -> Int? {
  set = if @op(index + 1) == :dup and @way(index + 1) == 0 { index + 2 } else { index + 1 }
  if @op(set) == :set and @way(set) == 0 { set } else { none }
}

pub spec fn Chart.pops(self, index: Int) -> Int {
  if @op(index) is none { 0 } else { pops_of(@setting.functions, @setting.steps[index]) }
}

// The live calls before this step name functions of the module.
pub spec fn Chart.has_callees(self, end: Int) -> Bool {
  every index in 0..end {
    @op(index) != :call or @operand(index) < @setting.functions.size
  }
}
