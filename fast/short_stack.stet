// A pretend stack of a few slots, which is just the register of each. It's short enough to search.
//
// Each slot has a temporary as its *home*. The stack is *tidy* if every temporary on it is the home
// of a slot that holds it, and no slot below that one does. Only swap and rot can make it untidy.
import ../core/decoder { max_code_size }
import ./rows { lanes }
import ./plan { max_depth, max_pushes }

// The spare's register isn't known until the function's greatest depth is, so this stands for it.
pub const spare = u32.max_value()

// There's a slot for any depth that a byte can hold, so that no index needs a guard. There's room
// above that too, so that pushes can be copied in before the depth is checked.
const slot_count = 256 + lanes + max_pushes

pub data ShortStack {
  slots: [u32; slot_count] = [0; slot_count],
  depth: u8 = 0,
  deepest: u8 = 0,
  first_home: u32 = 0,
  is_tidy: Bool = true,
  uses_spare: Bool = false,
}

pub spec fn ShortStack.registers(self) -> List<Int> { @slots[..@depth] }

// The frame's size without the spare. A push isn't always counted in `deepest` until the next stop.
pub spec fn ShortStack.frame_size(self) -> Int { @first_home + max(@deepest, @depth) }

pub spec fn ShortStack.is_sound(self) -> Bool {
  max(@deepest, @depth) <= max_depth + max_pushes
    and @first_home <= 2 * max_code_size
    and (every slot in 0..@depth {
      @slots[slot] < @frame_size() or (@slots[slot] == spare and @uses_spare)
    })
    and (not @is_tidy or are_tidy(@registers(), @first_home))
}

pub spec fn are_tidy(slots: [Int], first_home: Int) -> Bool {
  every slot, register in slots {
    register < first_home
      or (register - first_home <= slot and slots[register - first_home] == register)
  }
}

pub fn ShortStack.start(edit self, first_home: u32) {
  (@depth, @deepest, @first_home, @is_tidy, @uses_spare) = (0, 0, first_home, true, false)
}

pub inline fn ShortStack.home(self, slot: Size) -> u32 {
  proved require @first_home + slot < 1 << 32

  u32(@first_home + slot)
}

pub inline fn ShortStack.push(edit self, register: u32) {
  proved require @depth < 255

  @slots[@depth] = register
  @depth += 1
  @deepest = max(@deepest, @depth)
}

pub inline fn ShortStack.pop(edit self) -> u32 {
  proved require @depth > 0

  @depth -= 1
  @slots[@depth]
}

// Returns a temporary that no slot is using, for this slot's value. There's none if its home and
// the spare are both in use.
pub inline fn ShortStack.free_temporary(edit self, slot: Size) -> u32? {
  proved require @is_sound() and slot <= @depth and (slot == @depth or @slots[slot] < @first_home)
  claim never panics
  claim @uses_spare or not old @uses_spare
  claim if result is some(register) {
    (register == @first_home + slot or (register == spare and @uses_spare and not @is_tidy))
      and every other in 0..@depth { @slots[other] != register }
  }

  if @is_tidy or not @slots[..@depth].has(@home(slot)) { return @home(slot) }
  @uses_spare = true
  if @slots[..@depth].has(spare) { none } else { spare }
}

pub fn ShortStack.check_tidiness(edit self) {
  claim never panics
  claim not @is_tidy or are_tidy(@registers(), @first_home)

  @is_tidy = true
  for slot, register in @slots[..@depth] {
    owner = Int(register) - @first_home
    if owner > slot or (owner >= 0 and @slots[owner] != register) { @is_tidy = false }
  }
}
