// Gives each different constant of a function a register, in the order that they first appear.
import masks
import ./rows { lanes, opcode, row_at }
import ./scanner { Scanner }

// This is 2^64 divided by the golden ratio, which spreads nearby numbers evenly.
const multiplier: u64 = 0x9e37_79b9_7f4a_7c15

// Numbers can be chosen to collide. Giving up after this many collisions for each step keeps the
// time linear.
const collisions_per_step = 4

pub type ConstantPool {
  // The current function's constants are those from `first` to `end`. Keeping the earlier
  // functions' means that the table never has to be cleared.
  numbers: List<Int> = List.filled(4 * lanes, 0),
  first: u32 = 1,
  end: u32 = 1,

  // A hash table of positions in `numbers`. A slot is empty if its position is before `first`.
  slots: List<u32> = [],
}

pub fn ConstantPool.new() -> ConstantPool { ConstantPool {} }

pub fn ConstantPool.constants(self) -> [Int] { @numbers[@first..@end] }

// Makes each push's operand the register of its constant. Returns false if too many collide.
pub simd fn ConstantPool.assign_registers(
  edit self,
  edit scanner: Scanner,
  local_count: u16,
) -> Bool {
  @first = @end
  var patience = collisions_per_step * scanner.step_count
  for base in 0..scanner.step_count by lanes {
    if @numbers.size < @end + lanes or @slots.size < 4 * Int(@end - @first) + 2 * lanes {
      @make_room()
    }

    opcodes = row_at(scanner.opcodes, base)
    var pushes = masks.bitmask_x64(lane => opcodes[lane] <= opcode(:push64))
    first = @first
    var end = @end
    edit operands = scanner.operands[base..][..lanes]
    edit numbers = @numbers[..]
    edit slots = @slots[..]
    while pushes != 0 {
      lane = masks.first_set_bit(pushes)
      pushes = masks.clear_first_set_bit(pushes)
      var number: Int = i32.wrap(operands[lane])
      if opcodes[lane] == opcode(:push64) {
        number = Int.wrap(scanner.padded.load_le64(Int(scanner.offsets[base + lane]) + 1))
      }

      // Whether a constant is new is hard to predict. So it's added either way, and an empty slot
      // leads to the new copy.
      numbers[end] = number
      var slot = first_slot(number, slots.size)
      var position = if slots[slot] < first { end } else { slots[slot] }
      while numbers[position] != number {
        patience -= 1
        if patience < 0 {
          @end = end  // The next function has to start after every position that's in the table.
          return false
        }

        slot = next_slot(slot, slots.size)
        position = if slots[slot] < first { end } else { slots[slot] }
      }

      slots[slot] = position
      end += u32(position == end)
      operands[lane] = position - first + local_count
    }

    @end = end
  }

  true
}

// Makes room for another row of pushes.
fn ConstantPool.make_room(edit self) {
  if @numbers.size < @end + lanes { @numbers.grow_to(2 * Int(@end), 0) }
  count = Int(@end - @first)
  if @slots.size >= 4 * count + 2 * lanes { return }

  @slots = List.filled(max(4 * @slots.size, 8 * lanes), u32(0))
  for position in @first..@end {
    var slot = first_slot(@numbers[position], @slots.size)
    while @slots[slot] != 0 { slot = next_slot(slot, @slots.size) }
    @slots[slot] = u32(position)
  }
}

inline fn first_slot(number: Int, slot_count: Size) -> Int {
  Int((u64.wrap(number) *% multiplier).mul_high(u64(slot_count)))
}

inline fn next_slot(slot: Int, slot_count: Size) -> Int {
  if slot + 1 == slot_count { 0 } else { slot + 1 }
}
