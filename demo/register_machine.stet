// An interpreter of the register code, which you can copy as a start for your own.
import regcode { Instruction, RegisterFunction }
import ./runtime { Place, Trap, checked_address, divide, max_call_depth, remainder }

// A frame's registers. No instruction writes a constant, so a frame whose call has returned still
// has them all, and can serve the next call of the same function.
type Frame = List<Int>

// The frames that no call is using, by function. It's a map so that a run pays nothing for the
// functions that it doesn't call.
type Spares = Map<u32, List<Frame>>

// Before each instruction, watch gets its function, its address and the frame's registers.
pub fn run(
  functions: [RegisterFunction],
  function: Int,
  arguments: [Int],
  edit memory: [Int],
  watch: fn(Int, Int, [Int]) fails Trap,
) -> Int fails Trap {
  require arguments.size == functions[function].parameter_count

  var frame = new_frame(functions[function]), spares = Spares()
  frame[..arguments.size].copy_from(arguments)
  call(functions, function, edit frame, edit spares, edit memory, 0, watch)
}

fn new_frame(code: RegisterFunction) -> Frame {
  var frame = List.filled(code.register_count, 0)
  frame[code.local_count..code.first_temporary()].copy_from(code.constants)
  frame
}

// The frame r has the arguments and the constants. The rest of it may be left from an earlier call.
fn call(
  functions: [RegisterFunction],
  function: Int,
  edit r: [Int],
  edit spares: Spares,
  edit memory: [Int],
  depth: Int,
  watch: fn(Int, Int, [Int]) fails Trap,
) -> Int fails Trap {
  code = functions[function]
  r[code.parameter_count..code.local_count].fill(0)

  var next = 0
  loop {
    address = next
    watch(function, address, r)
    next += 1
    Instruction { op, a, b, c } = code.instructions[address]
    match op {
      :move => r[a] = r[b]
      :add => r[a] = r[b] +% r[c]
      :sub => r[a] = r[b] -% r[c]
      :mul => r[a] = r[b] *% r[c]
      :div => r[a] = divide(r[b], r[c], place_of(code, function, address))
      :rem => r[a] = remainder(r[b], r[c], place_of(code, function, address))
      :bit_and => r[a] = r[b] & r[c]
      :bit_or => r[a] = r[b] | r[c]
      :bit_xor => r[a] = r[b] ^ r[c]
      :shl => r[a] = r[b] <<% (r[c] & 63)
      :shr => r[a] = r[b] >> (r[c] & 63)
      :eq => r[a] = Int(r[b] == r[c])
      :ne => r[a] = Int(r[b] != r[c])
      :lt => r[a] = Int(r[b] < r[c])
      :le => r[a] = Int(r[b] <= r[c])
      :gt => r[a] = Int(r[b] > r[c])
      :ge => r[a] = Int(r[b] >= r[c])
      :neg => r[a] = 0 -% r[b]
      :is_zero => r[a] = Int(r[b] == 0)
      :load => r[a] = memory[checked_address(r[b], memory, place_of(code, function, address))]
      :store => memory[checked_address(r[b], memory, place_of(code, function, address))] = r[c]
      :jump => next = a
      :jump_if => if r[b] != 0 { next = a }
      :jump_unless => if r[b] == 0 { next = a }
      :jump_eq => if r[b] == r[c] { next = a }
      :jump_ne => if r[b] != r[c] { next = a }
      :jump_lt => if r[b] < r[c] { next = a }
      :jump_le => if r[b] <= r[c] { next = a }
      :jump_gt => if r[b] > r[c] { next = a }
      :jump_ge => if r[b] >= r[c] { next = a }
      :switch => next = code.target_for(code.instructions[address], r[b])
      :call => {
        if depth == max_call_depth {
          fail Trap { place: place_of(code, function, address), reason: :too_deep }
        }

        position = spares.position_or_insert(b, [])
        var frame = spares.value_at(position).pop() else new_frame(functions[b])
        passed = code.arguments_of(code.instructions[address])
        for index, register in passed { frame[index] = r[register] }

        // allow(may-not-terminate): The depth is limited, and watch can stop a loop.
        r[a] = call(functions, b, edit frame, edit spares, edit memory, depth + 1, watch)
        spares.value_at(position).push(frame)
      }
      :ret => return r[b]
      :trap => fail Trap { place: place_of(code, function, address), reason: :asked }
    }
  }
}

// A trap is reported where it would have happened in the stack code.
fn place_of(code: RegisterFunction, function: Int, address: Int) -> Place {
  Place { function, offset: code.offsets[address] }
}
