// The locals are registers 0 to 2, and the homes start at 3.
const local_count = 3

fn started(deepest: u32) -> PretendStack {
  var stack = PretendStack()
  stack.start(local_count, deepest)
  stack
}

test "one copy saves a local for every slot that remembers it" {
  var stack = started(4)
  for register in [1, 0, 2, 0] { stack.push(u32(register)) }
  expect stack.vacate(0, 0) == Move { to: 4, from: 0 }
  expect stack.vacate(0, 0) is none
  expect [stack.pop(), stack.pop(), stack.pop(), stack.pop()] == [4, 2, 4, 1]
  expect stack.vacate(1, 0) is none
}

test "a spare is used only while the home is occupied, and is then used again" {
  var stack = started(2)
  stack.push(4)
  for _ in 0..3 { expect stack.push_temporary() == 5 and stack.pop() == 5 }
  expect stack.register_count == 6
  stack.reset(1)
  expect stack.push_temporary() == 4
  expect [stack.pop(), stack.pop()] == [4, 3]
}

type Local = u32 where it < local_count
type Action = get(Local) | overwrite(Local) | compute | drop | dup | swap

// The registers hold real numbers here, and a plain list is the stack that they should make up.
test "every pop finds the value that was pushed" (actions: List<Action>) {
  var stack = started(u32(actions.size)), model = List<Int>()
  var registers = List.filled_by(local_count + 2 * actions.size + 3, register => -register - 1)
  for new_value, action in actions {
    match action {
      :get(local) => {
        stack.push(local)
        model.push(registers[local])
      }
      :overwrite(local) => {
        if stack.vacate(local, 0) is some(move) { registers[move.to] = registers[move.from] }
        registers[local] = new_value
      }
      :compute => {
        registers[stack.push_temporary()] = new_value
        model.push(new_value)
      }
      :drop => if model.pop() is some(value) { expect registers[stack.pop()] == value }
      :dup => if model.size >= 1 {
        top = stack.pop()
        for _ in 0..2 { stack.push(top) }
        model.push(model[model.size - 1])
      }
      :swap => if model.size >= 2 {
        for register in [stack.pop(), stack.pop()] { stack.push(register) }
        model.swap(model.size - 2, model.size - 1)
      }
    }
  }

  for value in reverse model { expect registers[stack.pop()] == value }
}

fn moves_to_settle(sources: [u32]) -> List<(u32, u32)> {
  var stack = started(u32(sources.size)), moves = List<Instruction>()
  for source in sources { stack.push(source) }
  stack.settle(edit moves)
  moves.map(move => (move.a, move.b))
}

test "settling copies only the values that aren't home, and breaks a cycle with a spare" {
  expect moves_to_settle([3, 4]) == []
  expect moves_to_settle([3, 3, 0]) == [(4, 3), (5, 0)]
  expect moves_to_settle([0, 3, 4]) == [(5, 4), (4, 3), (3, 0)]
  expect moves_to_settle([4, 3]) == [(5, 3), (3, 4), (4, 5)]
  expect moves_to_settle([4, 3, 6, 5]) == [(7, 3), (3, 4), (4, 7), (7, 5), (5, 6), (6, 7)]
}

// Each of three slots and two kept operands is in a local or in any of four homes. Every register
// starts out holding its own number.
test "every small arrangement settles, and a branch's operands survive" {
  for arrangement in 0..5.pow(5) {
    sources = List.filled_by(5, place => u32(2 + arrangement / 5.pow(place) % 5))
    var stack = started(4), registers = List.filled_by(12, register => u32(register))
    var copies = List<Instruction>()
    for source in sources[..3] { stack.push(source) }
    (b, c) = stack.settle_keeping(sources[3], sources[4], edit copies)
    for move in copies {
      expect move.op is :move and move.a >= local_count
      registers[move.a] = registers[move.b]
    }

    expect registers[3..6] == sources[..3] and copies.size <= 6
    expect registers[b] == sources[3] and registers[c] == sources[4]
    expect [stack.pop(), stack.pop(), stack.pop()] == [5, 4, 3]
    expect stack.cells.all(cell => cell.uses == 0)
  }
}
