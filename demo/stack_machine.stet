// A plain interpreter of the stack code, which defines what each instruction does. The tests
// compare translations with it. It expects code that `translate` accepts.
import regcode { StackFunction, StackOp }
import ./runtime { Place, Trap, checked_address, divide, max_call_depth, remainder }

// Before each instruction, watch gets its function, its offset, and the locals followed by the
// stack.
pub fn run(
  functions: [StackFunction],
  function: Int,
  arguments: [Int],
  edit memory: [Int],
  watch: fn(Int, Int, [Int]) fails Trap,
) -> Int fails Trap {
  require arguments.size == functions[function].parameter_count

  var stack = copy arguments
  call(functions, function, edit stack, edit memory, 0, watch)
}

// The arguments are on top of the stack, and are gone when it returns.
fn call(
  functions: [StackFunction],
  function: Int,
  edit stack: List<Int>,
  edit memory: [Int],
  depth: Int,
  watch: fn(Int, Int, [Int]) fails Trap,
) -> Int fails Trap {
  StackFunction { parameter_count, local_count, code } = functions[function]
  base = stack.size - parameter_count
  stack.grow_to(base + local_count, 0)

  var next = 0
  loop {
    offset = next
    place = Place { function, offset }
    watch(function, offset, stack[base..])
    next += 1
    match StackOp.all[code[offset]] {
      :push8 => {
        stack.push(i8.wrap(code[next]))
        next += 1
      }
      :push32 => {
        stack.push(i32.wrap(code.load_le32(next)))
        next += 4
      }
      :push64 => {
        stack.push(Int.wrap(code.load_le64(next)))
        next += 8
      }
      :get => {
        stack.push(stack[base + code.load_le16(next)])
        next += 2
      }
      :set => {
        value = pop(edit stack)
        stack[base + code.load_le16(next)] = value
        next += 2
      }
      :drop => _ = pop(edit stack)
      :dup => stack.push(stack[stack.size - 1])
      :swap => stack.swap(stack.size - 2, stack.size - 1)
      :over => stack.push(stack[stack.size - 2])
      :rot => stack.push(stack.remove(stack.size - 3))
      :add => combine(edit stack, (a, b) => a +% b)
      :sub => combine(edit stack, (a, b) => a -% b)
      :mul => combine(edit stack, (a, b) => a *% b)
      :div => combine(edit stack, (a, b) => divide(a, b, place))
      :rem => combine(edit stack, (a, b) => remainder(a, b, place))
      :bit_and => combine(edit stack, (a, b) => a & b)
      :bit_or => combine(edit stack, (a, b) => a | b)
      :bit_xor => combine(edit stack, (a, b) => a ^ b)
      :shl => combine(edit stack, (a, b) => a <<% (b & 63))
      :shr => combine(edit stack, (a, b) => a >> (b & 63))
      :eq => combine(edit stack, (a, b) => Int(a == b))
      :ne => combine(edit stack, (a, b) => Int(a != b))
      :lt => combine(edit stack, (a, b) => Int(a < b))
      :le => combine(edit stack, (a, b) => Int(a <= b))
      :gt => combine(edit stack, (a, b) => Int(a > b))
      :ge => combine(edit stack, (a, b) => Int(a >= b))
      :neg => change(edit stack, a => 0 -% a)
      :is_zero => change(edit stack, a => Int(a == 0))
      :load => change(edit stack, address => memory[checked_address(address, memory, place)])
      :store => {
        value = pop(edit stack)
        memory[checked_address(pop(edit stack), memory, place)] = value
      }
      :jump => next = code.load_le32(next)
      :jump_if => next = if pop(edit stack) != 0 { code.load_le32(next) } else { next + 4 }
      :jump_unless => next = if pop(edit stack) == 0 { code.load_le32(next) } else { next + 4 }
      :switch => {
        (value, count) = (pop(edit stack), code.load_le16(next))
        next = code.load_le32(next + 2 + 4 * if 0 <= value < count { value } else { count })
      }
      :call => {
        if depth == max_call_depth { fail Trap { place, reason: :too_deep } }

        // allow(may-not-terminate): The depth is limited, and watch can stop a loop.
        value = call(functions, code.load_le32(next), edit stack, edit memory, depth + 1, watch)
        stack.push(value)
        next += 4
      }
      :ret => {
        value = pop(edit stack)
        stack.truncate(base)
        return value
      }
      :trap => fail Trap { place, reason: :asked }
    }
  }
}

inline fn pop(edit stack: List<Int>) -> Int { stack.pop() else panic("the code was checked") }

inline fn change(edit stack: List<Int>, operation: fn(Int) -> Int fails Trap) fails Trap {
  edit top = stack[stack.size - 1]
  top = operation(top)
}

inline fn combine(edit stack: List<Int>, operation: fn(Int, Int) -> Int fails Trap) fails Trap {
  b = pop(edit stack)
  change(edit stack, a => operation(a, b))
}
