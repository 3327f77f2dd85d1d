// Gives each different constant of a function a register, in the order that they first appear.
part proofs/constant_pool

import masks
import ../core/decoder { max_code_size }
import ../core/stack_code { StackFunction, StackOp }
import ../rules/bytecode { operand_at }
import ./rows { lanes, opcode, row_at }
import ./scanner { Scanner }

// This is 2^64 divided by the golden ratio, which spreads nearby numbers evenly.
const multiplier: u64 = 0x9e37_79b9_7f4a_7c15

// Numbers can be chosen to collide. Giving up after this many collisions for each step keeps the
// time linear.
const collisions_per_step = 4

// With more constants than this from earlier functions, it starts afresh, so that a position always
// fits in 32 bits.
const most_kept = 1 << 30

pub type ConstantPool {
  // The current function's constants are those from `first` to `end`. Keeping the earlier
  // functions' means that the table never has to be cleared.
  numbers: List<Int> = List.filled(4 * lanes, 0),
  first: u32 = 1,
  end: u32 = 1,

  // A hash table of positions in `numbers`. A slot is empty if its position is before `first`.
  slots: List<u32> = [],
}

pub fn ConstantPool.new() -> ConstantPool {
  claim result.is_ready()

  ConstantPool {}
}

// Claims use `contents` in place of this, for an importer's sake.
pub fn ConstantPool.constants(self) -> [Int] {
  proved require @is_ready()

  @numbers[@first..@end]
}

// Makes each push's operand the register of its constant. Returns false if too many collide.
pub simd fn ConstantPool.assign_registers(
  edit self,
  edit scanner: Scanner,
  function: StackFunction,
) -> Bool {
  proved require @is_ready() and scanner.has_split(function.code) and scanner.has_read(function)
  claim never panics
  claim terminates
  claim @is_ready() and scanner.operands.size == old scanner.operands.size
  claim if result {
    @contents().size <= scanner.step_count and every step in 0..scanner.step_count + 1 {
      has_its_register(old scanner, scanner.operands[step], step, function, @contents())
    }
  }

  if @end > most_kept { self = ConstantPool() }
  @first = @end
  local_count = function.local_count
  var patience = collisions_per_step * scanner.step_count
  var base: Size = 0
  while base < scanner.step_count {
    invariant @is_sound(@end)
      and @first <= most_kept
      and @end - @first <= min(base, scanner.step_count)
    invariant 4 * (@end - @first) <= @slots.size + 2 * lanes and patience >= 0
    invariant base + lanes <= scanner.operands.size and every step in 0..base {
      has_its_position(old scanner, scanner.operands[step], step, function, @numbers, @first, @end)
    }

    invariant every step in base..scanner.operands.size {
      scanner.operands[step] == (old scanner).operands[step]
    }

    spec (before, earlier_operands) = (self, scanner.operands)
    if @numbers.size < @end + lanes or @slots.size < 4 * Int(@end - @first) + 2 * lanes {
      @make_room()
    }

    opcodes = row_at(scanner.opcodes, base)
    var pushes = masks.bitmask_x64(lane => opcodes[lane] <= opcode(:push64))
    first = @first
    var end = @end
    spec kept = @numbers
    spec var from = 0
    edit operands = scanner.operands[base..][..lanes]
    edit numbers = @numbers[..]
    edit slots = @slots[..]
    while pushes != 0 {
      invariant 0 <= from <= lanes
        and base + from <= scanner.step_count
        and @end <= end <= @end + from
        and patience >= 0
      invariant every lane in 0..lanes {
        has_bit(pushes, lane) == (lane >= from and opcodes[lane] <= opcode(:push64))
      }

      invariant every position in slots { position < end }
      invariant every position in 0..@end { numbers[position] == kept[position] }
      invariant every lane, operand in operands {
        if lane < from {
          has_its_position(old scanner, operand, base + lane, function, numbers, first, end)
        } else {
          operand == (old scanner).operands[base + lane]
        }
      }

      decreases lanes - from

      lane = masks.first_set_bit(pushes)
      pushes = masks.clear_first_set_bit(pushes)
      spec from = lane + 1
      var number: Int = i32.wrap(operands[lane])
      if opcodes[lane] == opcode(:push64) {
        number = Int.wrap(scanner.padded.load_le64(Int(scanner.offsets[base + lane]) + 1))
      }

      proof push_is_read(old scanner, function, base + lane)

      // Whether a constant is new is hard to predict. So it's added either way, and an empty slot
      // leads to the new copy.
      numbers[end] = number
      var slot = first_slot(number, slots.size)
      var position = if slots[slot] < first { end } else { slots[slot] }
      while numbers[position] != number {
        invariant 0 <= slot < slots.size and first <= position <= end and patience >= 0
        decreases patience

        patience -= 1
        if patience < 0 {
          @end = end  // The next function has to start after every position that's in the table.
          return false
        }

        slot = next_slot(slot, slots.size)
        position = if slots[slot] < first { end } else { slots[slot] }
      }

      slots[slot] = position
      end += u32(position == end)
      operands[lane] = position - first + local_count
    }

    prove every step in base..base + lanes {
      has_its_position(old scanner, operands[step - base], step, function, numbers, first, end)
    }

    @end = end
    prove every step, operand in earlier_operands {
      base <= step < base + lanes or scanner.operands[step] == operand
    }

    base += lanes
  }

  true
}

// Makes room for another row of pushes.
fn ConstantPool.make_room(edit self) {
  proved require @is_ready()
  claim never panics
  claim terminates
  claim @is_sound(@end)
    and @numbers.size >= @end + lanes
    and @slots.size >= 4 * (@end - @first) + 2 * lanes
  claim every position in 0..@end { @numbers[position] == (old @numbers)[position] }

  if @numbers.size < @end + lanes { @numbers.grow_to(2 * Int(@end), 0) }
  count = Int(@end - @first)
  if @slots.size >= 4 * count + 2 * lanes { return }

  @slots = List.filled(max(4 * @slots.size, 8 * lanes), u32(0))
  for position in @first..@end {
    invariant @slots.count_of(0) >= @slots.size - (position - @first)

    spec empty = @slots.find(0) else 0
    var slot = first_slot(@numbers[position], @slots.size)
    while @slots[slot] != 0 {
      decreases if slot <= empty { empty - slot } else { empty + @slots.size - slot }

      slot = next_slot(slot, @slots.size)
    }

    @slots[slot] = u32(position)
  }
}

inline fn first_slot(number: Int, slot_count: Size) -> Int {
  claim slot_count == 0 or 0 <= result < slot_count

  Int((u64.wrap(number) *% multiplier).mul_high(u64(slot_count)))
}

inline fn next_slot(slot: Int, slot_count: Size) -> Int {
  if slot + 1 == slot_count { 0 } else { slot + 1 }
}
