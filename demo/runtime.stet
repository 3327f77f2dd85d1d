// What the two interpreters have in common: traps, and the operations that can cause one.

pub const max_call_depth = 200

// `asked` is from a trap instruction, and `stopped` is for a caller that's watching the run.
pub type Reason = divide_by_zero | bad_address | too_deep | asked | stopped

// An instruction of the original stack code.
pub data Place { function: Int, offset: Int }

pub data Trap { place: Place, reason: Reason }

pub Trap is Shown {
  fn text(self) -> Text {
    "{@reason.name} in function {@place.function} at offset {@place.offset}"
  }
}

// The machine's arithmetic wraps, so the lowest number divided by -1 is itself.
pub inline fn divide(a: Int, b: Int, place: Place) -> Int fails Trap {
  if b == 0 { fail Trap { place, reason: :divide_by_zero } }
  if b == -1 { 0 -% a } else { a / b }
}

pub inline fn remainder(a: Int, b: Int, place: Place) -> Int fails Trap {
  if b == 0 { fail Trap { place, reason: :divide_by_zero } }
  if b == -1 { 0 } else { a % b }
}

pub inline fn checked_address(address: Int, memory: [Int], place: Place) -> Int fails Trap {
  if 0 <= address < memory.size { address } else { fail Trap { place, reason: :bad_address } }
}
