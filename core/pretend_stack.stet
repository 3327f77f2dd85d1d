// Stands in for the stack during translation. It holds no values, only the register in which each
// one lives, so a push, a pop or a shuffle makes no instruction.
//
// Each slot has a temporary as its *home*. The bottom slots may be *settled*, which means that each
// value is in its home, and those are only counted. The slots above them are *loose*. No operation
// looks at the settled slots, or searches the loose ones, so a deep stack costs nothing extra.

// A copy that has to be emitted.
pub data Move { to: u32, from: u32 }

// A loose slot refers to its register through a cell, so that one change moves the value of every
// slot that shares it. Each register has one cell.
type Cell {
  register: u32,
  uses: u32 = 0,
  lowest_slot: u32 = 0,  // This means nothing while uses is 0.
}

pub type PretendStack {
  settled: u32 = 0,
  loose: List<u32> = [],  // These are positions in `cells`.

  // An empty stack uses no cell, so these two serve the next function in whatever order they're in.
  cells: List<Cell> = [],
  cell_of: List<u32> = [],

  // Spares come after the homes, and are for a value whose home is occupied by another.
  first_home: u32 = 0,
  first_spare: u32 = 0,
  pub readonly register_count: u32 = 0,

  // This has every spare that's free, and may have some that have been used since.
  released_spares: List<u32> = [],

  // Each has the number of settled slots, the number of loose ones, and the loose ones' registers.
  snapshots: List<u32> = [],
}

pub fn PretendStack.new() -> PretendStack { PretendStack {} }

// Gets ready for a function whose stack has at most `deepest` slots.
pub fn PretendStack.start(edit self, first_home: u32, deepest: u32) {
  @reset(0)
  @released_spares.clear()
  @snapshots.clear()
  @first_home = first_home
  @first_spare = first_home + deepest
  @grow_frame(@first_spare)
}

// Forgets every slot, and then has this many settled ones.
pub fn PretendStack.reset(edit self, settled: u32) {
  while @loose.pop() is some(cell) { _ = @release(cell) }
  @settled = settled
}

// Records where each value is, and returns a number that `restore` accepts until the next function.
pub fn PretendStack.snapshot(edit self) -> u32 {
  start = u32(@snapshots.size)
  @snapshots.extend([@settled, u32(@loose.size)])
  for cell in @loose { @snapshots.push(@cells[cell].register) }
  start
}

pub fn PretendStack.restore(edit self, snapshot: u32) {
  @reset(@snapshots[snapshot])
  for index in 0..@snapshots[snapshot + 1] { @push(@snapshots[snapshot + 2 + index]) }
}

pub fn PretendStack.loose_count(self) -> Size { @loose.size }

pub fn PretendStack.depth(self) -> u32 { @settled + u32(@loose.size) }

pub inline fn PretendStack.push(edit self, register: u32) { @loose.push(@hold(register)) }

pub inline fn PretendStack.pop(edit self) -> u32 {
  if @loose.pop() is some(cell) { return @release(cell) }
  @settled -= 1
  @home(@settled)
}

pub fn PretendStack.is_on_top(self, local: u32) -> Bool { @loose.last() == @cell_of[local] }

// Pushes a temporary that no slot is using, for an instruction to write, and returns it.
pub inline fn PretendStack.push_temporary(edit self) -> u32 {
  register = @free_temporary(@depth())
  @push(register)
  register
}

// Call this before a local is overwritten, by an instruction that first pops its operands. If any
// slot below those remembers the local, the copy that's returned saves it for all that do.
pub inline fn PretendStack.vacate(edit self, local: u32, operand_count: Size) -> Move? {
  cell = @cells[@cell_of[local]]
  if cell.uses == 0 or cell.lowest_slot + operand_count >= @depth() { return none }
  @relocate(local, @free_temporary(cell.lowest_slot))
}

// Puts every value in its home, as a join expects, and passes each copy to emit. The copies are
// ordered so that none overwrites a value that's still needed. There are at most two for a slot.
pub fn PretendStack.settle(edit self, emit: fn(Move)) {
  for index in 0..@loose.size { @bring_home(index, emit) }

  // What's left is waiting in a cycle, or for a register that's being kept.
  for index in 0..@loose.size {
    if not @is_home(index) {
      emit(@relocate(@home(@settled + u32(index)), @free_spare()))
      @bring_home(index, emit)
    }
  }

  @reset(@depth())
}

// Settles the stack before a branch that still has to read two registers, which it has popped.
// Returns where their values are afterward.
pub fn PretendStack.settle_keeping(edit self, b: u32, c: u32, emit: fn(Move)) -> (u32, u32) {
  (b_cell, c_cell) = (@hold(b), @hold(c))
  @settle(emit)
  (@release(b_cell), @release(c_cell))
}

// Moves a loose slot's value to its home, if that's free. This may free another slot's home, and
// then that slot is next.
fn PretendStack.bring_home(edit self, first: Int, emit: fn(Move)) {
  lowest_home = @home(@settled)
  var index = first
  while 0 <= index < @loose.size and @is_free(lowest_home + u32(index)) {
    move = Move { to: lowest_home + u32(index), from: @release(@loose[index]) }
    @loose[index] = @hold(move.to)
    emit(move)
    index = Int(move.from) - lowest_home
  }
}

fn PretendStack.is_home(self, index: Size) -> Bool {
  @cells[@loose[index]].register == @home(@settled + u32(index))
}

// Gives the slots that use one register a free one instead, by exchanging their cells.
fn PretendStack.relocate(edit self, from: u32, to: u32) -> Move {
  @cell_of.swap(from, to)
  @cells[@cell_of[from]].register = from
  @cells[@cell_of[to]].register = to
  Move { to, from }
}

// A loose slot's own home is best, since the value then needs no copy at the next join.
inline fn PretendStack.free_temporary(edit self, slot: u32) -> u32 {
  if @is_free(@home(slot)) { @home(slot) } else { @free_spare() }
}

// The caller has to use the spare, or it's lost until the next function.
fn PretendStack.free_spare(edit self) -> u32 {
  while @released_spares.pop() is some(spare) {
    if @is_free(spare) { return spare }
  }

  @grow_frame(@register_count + 1)
  @register_count - 1
}

fn PretendStack.grow_frame(edit self, register_count: u32) {
  @register_count = register_count
  for register in @cells.size..register_count {
    @cells.push(Cell { register: u32(register) })
    @cell_of.push(u32(register))
  }
}

fn PretendStack.home(self, slot: u32) -> u32 { @first_home + slot }

// This doesn't know about settled slots, so it mustn't be asked about their homes.
fn PretendStack.is_free(self, register: u32) -> Bool { @cells[@cell_of[register]].uses == 0 }

// Counts one more use of the value in a register, and returns its cell.
inline fn PretendStack.hold(edit self, register: u32) -> u32 {
  slot = @depth()
  index = @cell_of[register]
  edit cell = @cells[index]
  if cell.uses == 0 { cell.lowest_slot = slot }
  cell.uses += 1
  index
}

// Counts one use fewer of a cell's value, and returns the register that it's in now.
inline fn PretendStack.release(edit self, index: u32) -> u32 {
  edit cell = @cells[index]
  cell.uses -= 1
  register = cell.register
  if register >= @first_spare and cell.uses == 0 { @released_spares.push(register) }
  register
}
