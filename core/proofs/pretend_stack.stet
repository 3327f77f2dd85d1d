// What a pretend stack stands for, for its proof and the translator's.
part of pretend_stack

// The register of each slot's value, from the bottom up.
pub spec fn PretendStack.slots(self) -> List<Int> {
  opaque

  claim result.size == @settled + @loose.size
  claim every slot in 0..result.size { result[slot] == @register_at(slot) }

  range_list(0, @settled + @loose.size).map(slot => @register_at(slot))
}

spec fn PretendStack.register_at(self, slot: Int) -> Int {
  if slot < @settled {
    @first_home + slot
  } else {
    @register_of(@loose.get(slot - @settled) else 0)
  }
}

spec fn PretendStack.register_of(self, cell: Int) -> Int { @cells.get(cell)?.register else 0 }

pub spec fn PretendStack.loose_slots(self) -> Int { @loose.size }

pub spec fn PretendStack.snapshot_space(self) -> Int { @snapshots.size }

// The most slots that there may be.
pub spec fn PretendStack.room(self) -> Int { @first_spare - @first_home }

pub spec fn PretendStack.is_valid(self) -> Bool { @is_sound([]) and @knows_lowest_slots() }

// `held` has the cells that are in use besides the loose slots'.
spec fn PretendStack.is_sound(self, held: [u32]) -> Bool {
  @first_home + @settled + @loose.size <= @first_spare <= @register_count <= @cells.size
    and @room() <= max_code_size
    and held.size <= 2
    and @cells_match()
    and (every index, cell in @cells {
      cell.uses == @loose.count_of(u32.wrap(index)) + held.count_of(u32.wrap(index))
    })
    and (every cell in @loose { cell < @cells.size and @can_push(@cells[cell].register) })
    and (every cell in held { cell < @cells.size and @can_push(@cells[cell].register) })
    and every spare in @released_spares { @first_spare <= spare < @register_count }
}

spec fn PretendStack.cells_match(self) -> Bool {
  @cells.size == @cell_of.size < 1 << 32
    and (every register, cell in @cell_of {
      cell < @cells.size and @cells[cell].register == register
    })
    and every index, cell in @cells {
      cell.register < @cells.size and @cell_of[cell.register] == index
    }
}

spec fn PretendStack.knows_lowest_slots(self) -> Bool {
  every index, cell in @loose {
    cell < @cells.size and @settled <= @cells[cell].lowest_slot <= @settled + index
  }
}

// It's in the frame, and isn't a settled slot's home.
pub spec fn PretendStack.can_push(self, register: Int) -> Bool {
  0 <= register < @register_count and not (@first_home <= register < @first_home + @settled)
}

// It's the same function's stack, with the same snapshots, and its frame has grown by at most this.
pub spec fn PretendStack.continues(self, before: PretendStack, growth: Int) -> Bool {
  @first_home == before.first_home
    and @first_spare == before.first_spare
    and @snapshots == before.snapshots
    and before.register_count <= @register_count <= before.register_count + growth
}

// No slot has become settled, so whatever could be pushed still can be.
pub spec fn PretendStack.is_as_loose_as(self, before: PretendStack) -> Bool {
  @settled <= before.settled
}

// This number restores these slots, of which at most so many are loose.
pub spec fn PretendStack.has_snapshot(self, number: Int, slots: [Int], most_loose: Int) -> Bool {
  opaque

  settled = @snapshots.get(number) else return false
  loose = @snapshots.get(number + 1) else return false
  loose <= most_loose
    and number + 2 + loose <= @snapshots.size
    and slots.size == settled + loose <= @room()
    and every slot, register in slots {
      if slot < settled {
        register == @first_home + slot
      } else {
        register == @snapshots[number + 2 + slot - settled]
          and register < @register_count
          and not (@first_home <= register < @first_home + settled)
      }
    }
}

pub spec fn PretendStack.keeps_snapshots(self, before: PretendStack) -> Bool {
  @first_home == before.first_home
    and @first_spare == before.first_spare
    and @register_count >= before.register_count
    and @snapshots.size >= before.snapshots.size
    and every position, word in before.snapshots { @snapshots[position] == word }
}

pub proof fn snapshot_stays(
  before: PretendStack,
  now: PretendStack,
  number: Int,
  slots: [Int],
  most_loose: Int,
) {
  require now.keeps_snapshots(before), before.has_snapshot(number, slots, most_loose)
  claim now.has_snapshot(number, slots, most_loose)
}

// Only copies to temporaries have been added.
pub spec fn PretendStack.adds_copies(self, before: [Instruction], now: [Instruction]) -> Bool {
  now.size >= before.size
    and (every address, instruction in before { now[address] == instruction })
    and every address in before.size..now.size {
      Instruction { op, a, b, c } = now[address]
      op is :move and @first_home <= a < @register_count and b < @register_count and c == 0
    }
}

// Each cell's value, for the loose slots and the held cells, comes from the same register as
// before.
spec fn PretendStack.keeps_values(
  self,
  copies: [Instruction],
  before: PretendStack,
  earlier_copies: [Instruction],
  held: [u32],
) -> Bool {
  @settled == before.settled
    and @loose.size == before.loose.size
    and (every index, cell in @loose {
      origin(copies, @register_of(cell))
        == origin(earlier_copies, before.register_of(before.loose[index]))
    })
    and (every cell in held {
      origin(copies, @register_of(cell)) == origin(earlier_copies, before.register_of(cell))
    })
    and every register in @first_home..@first_home + @settled {
      origin(copies, register) == origin(earlier_copies, register)
    }
}

// Whether each loose slot's value is away from its home.
spec fn PretendStack.strays(self) -> List<Bool> {
  opaque

  claim result.size == @loose.size
  claim every index, cell in @loose {
    result[index] == (@register_of(cell) != @first_home + @settled + index)
  }

  range_list(0, @loose.size)
    .map(index => @register_of(@loose[index]) != @first_home + @settled + index)
}

// This says what `is_free` does, but keep the two apart. An importer can't say `must not panic` if
// a `proved require` calls an ordinary function.
spec fn PretendStack.has_free_home(self, index: Int) -> Bool {
  cell = @cell_of.get(@first_home + @settled + index) else return false
  @cells.get(cell)?.uses == 0
}

spec fn PretendStack.keeps_cells(self, before: PretendStack) -> Bool {
  @cells.size >= before.cells.size and every index, cell in before.cells { @cells[index] == cell }
}

spec fn PretendStack.is_unused(self, register: Int, held: [u32]) -> Bool {
  (every cell in @loose { @register_of(cell) != register })
    and every cell in held { @register_of(cell) != register }
}

pub spec fn PretendStack.has_room_to_settle(self, output: [Instruction]) -> Bool {
  @register_count + @loose.size < 1 << 32 and output.size + 2 * @loose.size < 1 << 32
}

// The copies that have been added take each value to its home.
pub spec fn PretendStack.has_settled(
  self,
  before: PretendStack,
  earlier: [Instruction],
  output: [Instruction],
) -> Bool {
  @continues(before, before.loose.size)
    and @adds_copies(earlier, output)
    and output.size <= earlier.size + 2 * before.loose.size
    and @loose.is_empty()
    and @settled == before.slots().size
    and @slots() == range_list(@first_home, @first_home + @settled)
    and every slot, register in before.slots() {
      origin(output[earlier.size..], @first_home + slot) == register
    }
}
