// What a batch holds.
part of batches

spec fn is_output_for(functions: [StackFunction], index: Int, output: RegisterFunction) -> Bool {
  function = functions.get(index) else return false
  is_translation(functions, function, output) and is_in_proportion(output, function.code)
}

// How many of the functions before this one are in the batch.
spec fn rank(owners: [u8], owner: Int, index: Int) -> Int {
  claim 0 <= result <= max(index, 0)

  if index <= 0 { return 0 }
  rank(owners, owner, index - 1) + Int(owners.get(index - 1) is some(other) and other == owner)
}

proof fn ranks_rise(owners: [u8], owner: Int, earlier: Int, later: Int) {
  about rank(owners, owner, earlier), rank(owners, owner, later)

  require 0 <= earlier < later <= owners.size

  claim rank(owners, owner, earlier) + Int(owners[earlier] == owner) <= rank(owners, owner, later)
}

proof fn others_do_not_count(owners: [u8], owner: Int, start: Int, end: Int) {
  require 0 <= start <= end <= owners.size, every index in start..end { owners[index] != owner }
  decreases end
  claim rank(owners, owner, end) == rank(owners, owner, start)

  if start < end { others_do_not_count(owners, owner, start, end - 1) }
}

spec fn lists_members(members: [Int], owners: [u8], owner: Int, end: Int) -> Bool {
  end <= owners.size
    and members.size == rank(owners, owner, end)
    and (every place, index in members {
      0 <= index < end and owners[index] == owner and rank(owners, owner, index) == place
    })
    and every index in 0..end {
      owners[index] != owner or members.get(rank(owners, owner, index)) == index
    }
}

spec fn is_batch(functions: [StackFunction], owners: [u8], owner: Int, batch: Batch) -> Bool {
  refusal = batch.refusal else return has_outputs(functions, owners, owner, batch.outputs, 0)
  function = functions.get(refusal.function) else return false
  has_fault(functions, function, refusal.offset, refusal.problem)
    and owners.size == functions.size
    and every index in 0..refusal.function {
      owners[index] != owner or is_valid(functions, functions[index])
    }
}

// These are the outputs of the batch's functions from this one on, in reverse order.
spec fn has_outputs(
  functions: [StackFunction],
  owners: [u8],
  owner: Int,
  outputs: [RegisterFunction],
  first: Int,
) -> Bool {
  count = rank(owners, owner, owners.size)
  0 <= first
    and outputs.size == count - rank(owners, owner, first)
    and every index in first..owners.size {
      owners[index] != owner
        or (outputs.get(count - 1 - rank(owners, owner, index)) is some(output)
          and is_output_for(functions, index, output))
    }
}
