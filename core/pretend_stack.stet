// Stands in for the stack during translation. It holds no values, only the register in which each
// one lives, so a push, a pop or a shuffle makes no instruction.
//
// Each slot has a temporary as its *home*. The bottom slots may be *settled*, which means that each
// value is in its home, and those are only counted. The slots above them are *loose*. No operation
// looks at the settled slots, or searches the loose ones, so a deep stack costs nothing extra.
part proofs/pretend_stack

import ../proofs/trail { origin }
import ./decoder { max_code_size }
import ./register_code { Instruction }

// A copy that has to be emitted.
pub data Move { to: u32, from: u32 }

pub fn Move.instruction(self) -> Instruction { Instruction { op: :move, a: @to, b: @from, c: 0 } }

// A loose slot refers to its register through a cell, so that one change moves the value of every
// slot that shares it. Each register has one cell.
type Cell {
  register: u32,
  uses: u32 = 0,
  lowest_slot: u32 = 0,  // This means nothing while uses is 0.
}

pub type PretendStack {
  settled: u32 = 0,
  loose: List<u32> = [],  // These are positions in `cells`.

  // An empty stack uses no cell, so these two serve the next function in whatever order they're in.
  cells: List<Cell> = [],
  cell_of: List<u32> = [],

  // Spares come after the homes, and are for a value whose home is occupied by another.
  pub readonly first_home: u32 = 0,
  first_spare: u32 = 0,
  pub readonly register_count: u32 = 0,

  // This has every spare that's free, and may have some that have been used since.
  released_spares: List<u32> = [],

  // Each has the number of settled slots, the number of loose ones, and the loose ones' registers.
  snapshots: List<u32> = [],
}

pub fn PretendStack.new() -> PretendStack {
  claim result.is_valid()

  PretendStack {}
}

// Gets ready for a function whose stack has at most `deepest` slots.
pub fn PretendStack.start(edit self, first_home: u32, deepest: u32) {
  proved require @is_valid() and deepest <= max_code_size and first_home + deepest < 1 << 32
  claim never panics
  claim @is_valid() and @slots() == [] and @loose_slots() == 0 and @snapshot_space() == 0
  claim @first_home == first_home and @room() == deepest and @register_count == first_home + deepest

  @reset(0)
  @released_spares.clear()
  @snapshots.clear()
  @first_home = first_home
  @first_spare = first_home + deepest
  @grow_frame(@first_spare)
}

// Forgets every slot, and then has this many settled ones.
pub fn PretendStack.reset(edit self, settled: u32) {
  proved require @is_valid() and settled <= @room()
  claim never panics
  claim @is_valid() and @continues(old self, 0) and @loose_slots() == 0
  claim @slots() == range_list(@first_home, @first_home + settled)

  @release_loose(proof_only([]))
  @settled = settled
}

inline fn PretendStack.release_loose(edit self, held: ProofOnly<[u32]>) {
  proved require @is_sound(held)
  claim never panics
  claim @is_sound(held) and @continues(old self, 0) and @loose.is_empty()
  claim every cell in held { @register_of(cell) == (old self).register_of(cell) }

  while @loose.pop() is some(cell) {
    invariant @is_sound(held) and @continues(old self, 0)

    _ = @release(cell)
  }
}

// Records where each value is, and returns a number that `restore` accepts until the next function.
pub fn PretendStack.snapshot(edit self) -> u32 {
  proved require @is_valid() and @snapshot_space() + 2 + @loose_slots() < 1 << 32
  claim never panics
  claim @is_valid() and @slots() == old @slots() and @loose_slots() == old @loose_slots()
  claim @keeps_snapshots(old self) and @register_count == old @register_count
  claim @snapshot_space() == old @snapshot_space() + 2 + @loose_slots()
  claim every most_loose: Size {
    most_loose < @loose_slots() or @has_snapshot(result, @slots(), most_loose)
  }

  start = u32(@snapshots.size)
  @snapshots.extend([@settled, u32(@loose.size)])
  for done, cell in @loose {
    invariant @snapshots.size == start + 2 + done

    @snapshots.push(@cells[cell].register)
  }

  start
}

pub fn PretendStack.restore(
  edit self,
  snapshot: u32,
  slots: ProofOnly<[Int]>,
  most_loose: ProofOnly<Int>,
) {
  proved require @is_valid() and @has_snapshot(snapshot, slots, most_loose)
  claim never panics
  claim @is_valid()
    and @continues(old self, 0)
    and @slots() == slots
    and @loose_slots() <= most_loose

  @reset(@snapshots[snapshot])
  for index in 0..@snapshots[Int(snapshot) + 1] {
    invariant @slots() == slots[..@settled + index]

    @push(@snapshots[Int(snapshot) + 2 + index])
  }
}

pub fn PretendStack.loose_count(self) -> Size { @loose.size }

pub fn PretendStack.depth(self) -> u32 {
  proved require @slots().size < 1 << 32

  @settled + u32(@loose.size)
}

pub inline fn PretendStack.push(edit self, register: u32) {
  proved require @is_valid() and @can_push(register) and @slots().size < @room()
  claim never panics
  claim @is_valid() and @continues(old self, 0) and @is_as_loose_as(old self)
  claim @slots() == old @slots() + [Int(register)] and @loose_slots() == old @loose_slots() + 1

  @loose.push(@hold(register))
}

pub inline fn PretendStack.pop(edit self) -> u32 {
  proved require @is_valid() and @slots().size > 0
  claim never panics
  claim @is_valid() and @continues(old self, 0) and @is_as_loose_as(old self) and @can_push(result)
  claim old @slots() == @slots() + [Int(result)]
    and @loose_slots() == max(old @loose_slots() - 1, 0)

  if @loose.pop() is some(cell) { return @release(cell) }
  @settled -= 1
  @home(@settled)
}

pub fn PretendStack.is_on_top(self, local: u32) -> Bool {
  proved require @is_valid() and local < @first_home
  claim never panics
  claim result == (@slots().last() == Int(local))

  @loose.last() == @cell_of[local]
}

// Pushes a temporary that no slot is using, for an instruction to write, and returns it.
pub inline fn PretendStack.push_temporary(edit self) -> u32 {
  proved require @is_valid() and @slots().size < @room() and @register_count + 1 < 1 << 32
  claim never panics
  claim @is_valid() and @continues(old self, 1)
  claim @slots() == old @slots() + [Int(result)] and @loose_slots() == old @loose_slots() + 1
  claim @first_home <= result < @register_count
    and every register in old @slots() { register != result }

  register = @free_temporary(@depth())
  @push(register)
  register
}

// Call this before a local is overwritten, by an instruction that first pops its operands. If any
// slot below those remembers the local, the copy that's returned saves it for all that do.
pub inline fn PretendStack.vacate(edit self, local: u32, operand_count: Size) -> Move? {
  proved require @is_valid() and local < @first_home and @register_count + 1 < 1 << 32
  claim never panics
  claim @is_valid() and @continues(old self, Int(result is not none))
  claim @slots().size == old @slots().size and @loose_slots() == old @loose_slots()
  claim every slot in 0..@slots().size - operand_count { @slots()[slot] != local }
  claim if result is some(move) {
    move.from == local
      and @first_home <= move.to < @register_count
      and every slot, register in old @slots() {
        register != move.to and @slots()[slot] == if register == local { move.to } else { register }
      }
  } else {
    @slots() == old @slots()
  }

  cell = @cells[@cell_of[local]]
  if cell.uses == 0 or cell.lowest_slot + operand_count >= @depth() { return none }
  @relocate(local, @free_temporary(cell.lowest_slot), proof_only([]))
}

// Puts every value in its home, as a join expects, and adds the copies to the output. They're
// ordered so that none overwrites a value that's still needed. There are at most two for a slot.
pub fn PretendStack.settle(edit self, edit output: List<Instruction>) {
  proved require @is_valid() and @has_room_to_settle(output)
  claim never panics
  claim terminates
  claim @is_valid() and @has_settled(old self, old output, output)

  @settle_holding(edit output, proof_only([]))
}

// Settles the stack before a branch that still has to read two registers, which it has popped.
// Returns where their values are afterward.
pub fn PretendStack.settle_keeping(
  edit self,
  b: u32,
  c: u32,
  edit output: List<Instruction>,
) -> (u32, u32) {
  proved require @is_valid() and @has_room_to_settle(output) and @can_push(b) and @can_push(c)
  claim never panics
  claim terminates
  claim @is_valid() and @has_settled(old self, old output, output)
  claim result.0 < @register_count and origin(output[old output.size..], result.0) == b
  claim result.1 < @register_count and origin(output[old output.size..], result.1) == c

  (b_cell, c_cell) = (@hold(b), @hold(c))
  prove @slots() == old @slots()
  @settle_holding(edit output, proof_only([b_cell, c_cell]))
  spec settled = @slots()
  registers = (@release(b_cell), @release(c_cell))
  prove @slots() == settled
  registers
}

fn PretendStack.settle_holding(edit self, edit output: List<Instruction>, held: ProofOnly<[u32]>) {
  proved require @is_sound(held) and @has_room_to_settle(output)
  spec start = old output.size
  claim never panics
  claim terminates
  claim @has_settled(old self, old output, output)
  claim @cells_match() and @loose.is_empty() and @register_count <= @cells.size
  claim every index, cell in @cells { cell.uses == held.count_of(u32.wrap(index)) }
  claim every spare in @released_spares { @first_spare <= spare < @register_count }
  claim every cell in held {
    cell < @cells.size
      and @register_of(cell) < @register_count
      and origin(output[start..], @register_of(cell)) == (old self).register_of(cell)
  }

  for index in 0..@loose.size {
    // Each slot still has its value once the copies so far have run.
    invariant @keeps_values(output[start..], old self, [], held)
    invariant output.size - start + @strays().count_of(true) <= @loose.size

    @bring_home(index, edit output, proof_only(start), held)
  }

  // What's left is waiting in a cycle, or for a register that's being kept.
  for index in 0..@loose.size {
    invariant @is_sound(held) and @continues(old self, index) and @adds_copies(old output, output)
    invariant @keeps_values(output[start..], old self, [], held)
    invariant output.size - start + @strays().count_of(true) <= @loose.size + index
    invariant every earlier in 0..index { not @strays()[earlier] }

    if not @is_home(index) {
      @clear_home(index, edit output, proof_only(start), held)
      @bring_home(index, edit output, proof_only(start), held)
    }
  }

  depth = @depth()
  @release_loose(held)
  @settled = depth
}

// Moves whatever is in a loose slot's home to a spare.
inline fn PretendStack.clear_home(
  edit self,
  index: Size,
  edit output: List<Instruction>,
  start: ProofOnly<Int>,
  held: ProofOnly<[u32]>,
) {
  proved require @is_sound(held)
    and @register_count + 1 < 1 << 32
    and 0 <= start <= output.size < 1 << 32
  proved require @strays().get(index) == true
  claim never panics
  claim @is_sound(held) and @continues(old self, 1) and @adds_copies(old output, output)
  claim @keeps_values(output[start..], old self, (old output)[start..], held)
  claim output.size == old output.size + 1 and @strays() == old @strays()
  claim @is_free(@home(@settled + u32(index)))

  output.push(@relocate(@home(@settled + u32(index)), @free_spare(held), held).instruction())
}

// Moves a loose slot's value to its home, if that's free. This may free another slot's home, and
// then that slot is next.
fn PretendStack.bring_home(
  edit self,
  first: Size,
  edit output: List<Instruction>,
  start: ProofOnly<Int>,
  held: ProofOnly<[u32]>,
) {
  proved require @is_sound(held) and first < @loose.size and 0 <= start <= output.size < 1 << 33
  claim never panics
  claim terminates
  claim @is_sound(held) and @continues(old self, 0) and @adds_copies(old output, output)
  claim @keeps_values(output[start..], old self, (old output)[start..], held)
  claim output.size + @strays().count_of(true) == old output.size + old @strays().count_of(true)
  claim every index, is_away in @strays() { not is_away or (old @strays())[index] }
  claim if old @is_free(@home(@settled + u32(first))) { not @strays()[first] }

  lowest_home = @home(@settled)
  var index: Int = first
  while 0 <= index < @loose.size and @is_free(lowest_home + u32(index)) {
    invariant output.size + @strays().count_of(true)
      == old output.size + old @strays().count_of(true)
    invariant not @strays()[first]
      or (index == first
        and @is_free(lowest_home + u32(first)) == old @is_free(@home(@settled + u32(first))))
    decreases @strays().count_of(true)

    index = Int(@move_home(index, edit output, start, held)) - lowest_home
  }
}

// Returns the register that the value was in.
inline fn PretendStack.move_home(
  edit self,
  index: Size,
  edit output: List<Instruction>,
  start: ProofOnly<Int>,
  held: ProofOnly<[u32]>,
) -> u32 {
  proved require @is_sound(held) and index < @loose.size and 0 <= start <= output.size < 1 << 34
  proved require @has_free_home(index)
  claim never panics
  claim @is_sound(held) and @continues(old self, 0) and @adds_copies(old output, output)
  claim @keeps_values(output[start..], old self, (old output)[start..], held)
  claim output.size == old output.size + 1
  claim (old @strays())[index] and @strays() == (old @strays()).with_item_at(index, false)

  move = Move { to: @home(@settled + u32(index)), from: @release(@loose[index]) }
  @loose[index] = @hold(move.to)
  output.push(move.instruction())
  move.from
}

fn PretendStack.is_home(self, index: Size) -> Bool {
  @cells[@loose[index]].register == @home(@settled + u32(index))
}

// Gives the slots that use one register a free one instead, by exchanging their cells.
fn PretendStack.relocate(edit self, from: u32, to: u32, held: ProofOnly<[u32]>) -> Move {
  proved require @is_sound(held)
    and from < @register_count
    and @can_push(to)
    and @is_unused(to, held)
  claim never panics
  claim result == Move { to, from } and @is_sound(held) and @continues(old self, 0)
  claim @cells.size == old @cells.size and every index, cell in old @cells {
    register = if cell.register == from {
      to
    } else if cell.register == to {
      from
    } else {
      cell.register
    }

    @cells[index] == Cell { ..cell, register }
  }

  @cell_of.swap(from, to)
  @cells[@cell_of[from]].register = from
  @cells[@cell_of[to]].register = to
  Move { to, from }
}

// A loose slot's own home is best, since the value then needs no copy at the next join.
inline fn PretendStack.free_temporary(edit self, slot: u32) -> u32 {
  proved require @is_valid() and @settled <= slot < @room() and @register_count + 1 < 1 << 32
  claim never panics
  claim @is_valid()
    and @continues(old self, 1)
    and @slots() == old @slots()
    and @keeps_cells(old self)
  claim @first_home <= result and @can_push(result) and @is_unused(result, [])

  if @is_free(@home(slot)) { @home(slot) } else { @free_spare(proof_only([])) }
}

// The caller has to use the spare, or it's lost until the next function.
fn PretendStack.free_spare(edit self, held: ProofOnly<[u32]>) -> u32 {
  proved require @is_sound(held) and @register_count + 1 < 1 << 32
  claim never panics
  claim @is_sound(held) and @continues(old self, 1) and @keeps_cells(old self)
  claim @first_spare <= result < @register_count and @is_unused(result, held)

  while @released_spares.pop() is some(spare) {
    if @is_free(spare) { return spare }
  }

  @grow_frame(@register_count + 1)
  @register_count - 1
}

fn PretendStack.grow_frame(edit self, register_count: u32) {
  proved require @cells_match()
  claim @register_count == register_count <= @cells.size
    and @cells_match()
    and @keeps_cells(old self)
  claim every index in old @cells.size..@cells.size { @cells[index].uses == 0 }

  @register_count = register_count
  for register in @cells.size..register_count {
    @cells.push(Cell { register: u32(register) })
    @cell_of.push(u32(register))
  }
}

fn PretendStack.home(self, slot: u32) -> u32 { @first_home + slot }

// This doesn't know about settled slots, so it mustn't be asked about their homes. A
// `proved require` uses `has_free_home` instead, for an importer's sake.
fn PretendStack.is_free(self, register: u32) -> Bool { @cells[@cell_of[register]].uses == 0 }

// Counts one more use of the value in a register, and returns its cell.
inline fn PretendStack.hold(edit self, register: u32) -> u32 {
  slot = @depth()
  index = @cell_of[register]
  edit cell = @cells[index]
  if cell.uses == 0 { cell.lowest_slot = slot }
  cell.uses += 1
  index
}

// Counts one use fewer of a cell's value, and returns the register that it's in now.
inline fn PretendStack.release(edit self, index: u32) -> u32 {
  edit cell = @cells[index]
  cell.uses -= 1
  register = cell.register
  if register >= @first_spare and cell.uses == 0 { @released_spares.push(register) }
  register
}
