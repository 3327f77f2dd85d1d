// Fills in what isn't known until the last step has been followed: the addresses that jumps and
// switches lead to, and the spare's register.
part of emitter

// Gives each jump its address. Returns false if its depth isn't its label's.
fn Emitter.link_jumps(edit self, targets: ProofOnly<[u32]>) -> Bool {
  spec chart = old @chart
  spec view = (old self).view()
  proved require view.has_linked_arms(targets)
  proved require @is_at(chart.size())
    and @routes.lists_live_jumps(chart.setting.steps, chart.opcodes)
  claim never panics
  claim terminates
  claim @instructions.size == old @instructions.size
  claim if result { has_trail(chart.setting, Draft { ..@view().draft, targets }) }

  proof jumps_are_apart(chart, view, @routes.jumps_taken())
  for done, jump in @routes.jumps_taken() {
    invariant every place, other in @routes.jumps_taken() {
      if place < done {
        view.is_linked(chart, @view().draft.instructions, other.step)
      } else {
        @instructions[view.address_of(other.step)]
          == (old @instructions)[view.address_of(other.step)]
      }
    }

    // The copies for a label that follows a branch come between the two.
    var address: Int = @marks[Int(jump.step) + 1].address - 1
    while @instructions[address].op is :move {
      invariant view.address_of(jump.step) <= address < @marks[jump.step + 1].address
      decreases address

      address -= 1
    }

    edit instruction = @instructions[address]
    if instruction.a != Int(@stack.first_home) + @marks[jump.target].depth { return false }
    instruction.a = @marks[jump.target].address
  }

  proof linking_completes_trail(chart, view, Draft { ..@view().draft, targets })
  true
}

// Returns the address of each arm, unless its switch's depth isn't its own.
inline fn Emitter.link_arms(self) -> List<u32>? {
  proved require are_steps(@arms, @chart) and @chart.size() <= @marks.size
  claim never panics
  claim if result is some(targets) { @view().has_linked_arms(targets) }

  if @arms.any(arm => arm.depth != @marks[arm.step].depth) { return none }
  @arms.map(arm => @marks[arm.step].address)
}

fn Emitter.name_spare(edit self, register: u32) {
  proved require @count <= @instructions.size and @argument_count <= @arguments.size
  claim never panics
  claim @instructions.size == old @instructions.size and @arguments.size == old @arguments.size
  claim every address in 0..@count {
    is_renamed_instruction((old @instructions)[address], @instructions[address], spare, register)
  }

  claim every position in 0..@argument_count {
    @arguments[position]
      == if (old @arguments)[position] == spare { register } else { (old @arguments)[position] }
  }

  for edit instruction in @instructions[..@count] {
    if instruction.a == spare { instruction.a = register }
    if instruction.b == spare and instruction.op is not :call { instruction.b = register }
    if instruction.c == spare { instruction.c = register }
  }

  for edit argument in @arguments[..@argument_count] {
    if argument == spare { argument = register }
  }
}
