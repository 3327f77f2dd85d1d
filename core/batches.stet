// Shares a module's functions among the processor's cores, and has the fast translator try each
// before the plain one.
part proofs/batches

import parallel
import ../fast/emitter { Emitter }
import ../proofs/passing { shortcuts_finish_translation }
import ../rules/faults { has_fault, is_first_refusal, is_valid }
import ../rules/output { are_translations, is_in_proportion, is_translation }
import ./decoder { BadCode, max_code_size }
import ./register_code { RegisterFunction }
import ./shortcuts { take_shortcuts }
import ./stack_code { StackFunction }
import ./translator { Translator }

// Below this many bytes, the plain translator has finished before the fast one is set up.
pub const tiny_module = 64

// A batch with fewer bytes than this takes less time to translate than to hand to another core.
const smallest_batch = 1000

// Each batch makes its own scratch space, so a few large ones are quickest. They come in fours,
// which suits most processors.
const bytes_per_four_batches = 100_000
const most_batches = 64

// This many lines of the cache hold about a typical function's code.
const prefetched_lines = 6
const cache_line = 64

// The outputs are in reverse order. A batch stops at its first bad function.
type Batch { outputs: List<RegisterFunction> = [], refusal: BadCode? = none }

pub fn translate(functions: [StackFunction]) -> List<RegisterFunction> fails BadCode {
  tested claim same as translator.translate
  claim never panics
  claim terminates
  claim if succeeds { are_translations(functions, result) }
  claim if fails refusal { is_first_refusal(functions, refusal) }

  var total: Size = 0
  for function in functions { total = add_sizes(total, function.code.size) }
  if total < tiny_module { return translator.translate(functions) }

  count = batch_count(functions, total)
  owners = share_out(functions, total / count, count)
  var batches = parallel.filled_by(count, owner => translate_batch(functions, owners, u8(owner)))

  // Each batch has its functions' translations, or the first refusal among them.
  prove every owner, batch in batches { is_batch(functions, owners, owner, batch) }
  refusals = batches.filter_map(batch => batch.refusal)
  if refusals.min_by(refusal => refusal.function) is some(first) {
    prove every index in 0..min(first.function, functions.size) {
      is_batch(functions, owners, owners[index], batches[owners[index]])
        and is_valid(functions, functions[index])
    }

    fail first
  }

  gather(batches, owners, proof_only(functions))
}

fn gather(
  take batches: List<Batch>,
  owners: [u8],
  functions: ProofOnly<[StackFunction]>,
) -> List<RegisterFunction> {
  proved require owners.size == functions.size
    and batches.size <= most_batches
    and every owner in owners { owner < batches.size }
  proved require every owner, batch in batches {
    has_outputs(functions, owners, owner, batch.outputs, 0)
  }

  claim never panics
  claim are_translations(functions, result)

  var outputs = List<RegisterFunction>()
  outputs.reserve_exact(owners.size)
  for index, owner in owners {
    invariant outputs.size == index
      and every earlier, output in outputs { is_output_for(functions, earlier, output) }
    invariant batches.size == old batches.size and every other, batch in batches {
      has_outputs(functions, owners, other, batch.outputs, index)
    }

    outputs.push(batches[owner].outputs.pop() else panic("each function has an output"))
  }

  outputs
}

// Sizes only decide how the work is shared, and no memory holds enough code to reach this limit.
inline fn add_sizes(one: Size, other: Size) -> Size { min(one + other, 1 << 56) }

fn batch_count(functions: [StackFunction], total: Size) -> Size {
  claim 1 <= result <= most_batches

  // Other cores can do little for a module that's mostly one long function. Worse, if this one is
  // left waiting for it, the runtime stops using them for the next few hundred modules.
  if total > bytes_per_four_batches
      and functions.any(function => function.code.size > total / 3 * 2) {
    return 1
  }

  wanted = min(4 * total.ceil_div(bytes_per_four_batches), most_batches)
  max(1, min(wanted, min(functions.size, total / smallest_batch)))
}

// Returns each function's batch. Each batch gets about `share` bytes.
fn share_out(functions: [StackFunction], share: Size, count: Size) -> List<u8> {
  proved require 1 <= count <= most_batches
  claim never panics
  claim terminates
  claim result.size == functions.size and every owner in result { owner < count }

  var owners = List.filled(functions.size, u8(0)), loads = List<Size>.filled(count, 0)
  largest_small = share / 8

  // The large functions go first, each to the batch that has the least so far.
  var large = List<Int>()
  for index, function in functions {
    if function.code.size > largest_small { large.push(index) }
  }

  large.sort_by(index => -functions[index].code.size)
  for index in large {
    lightest = loads.find_min_by(load => load) else panic("there's at least one batch")
    owners[index] = u8(lightest)
    loads[lightest] = add_sizes(loads[lightest], functions[index].code.size)
  }

  // The others fill what's left of each batch in turn.
  var batch = 0
  for index, function in functions {
    size = function.code.size
    if size > largest_small { continue }
    while batch + 1 < count and loads[batch] + size / 2 > share { batch += 1 }
    owners[index] = u8(batch)
    loads[batch] = add_sizes(loads[batch], size)
  }

  owners
}

fn translate_batch(functions: [StackFunction], owners: [u8], owner: u8) -> Batch {
  proved require owners.size == functions.size
  claim never panics
  claim terminates
  claim is_batch(functions, owners, owner, result)

  var members = List<Int>(), largest = 0, start = 0
  members.reserve_exact(owners.count(other => other == owner))
  while owners[start..].find(owner) is some(distance) {
    invariant 0 <= start <= owners.size and lists_members(members, owners, owner, start)
    decreases owners.size - start

    proof others_do_not_count(owners, owner, start, start + distance)
    members.push(start + distance)
    largest = max(largest, functions[start + distance].code.size)
    start += distance + 1
  }

  proof others_do_not_count(owners, owner, start, owners.size)
  var outputs = List<RegisterFunction>()
  var fast = Emitter(min(largest, max_code_size))
  var plain = Translator()
  outputs.reserve_exact(members.size)
  for place, index in members {
    invariant plain.is_ready() and fast.is_ready() and outputs.size == place
    invariant every earlier, output in outputs {
      is_output_for(functions, members[earlier], output)
    }

    // The next function's code is seldom in the cache.
    if members.get(place + 1) is some(next) {
      for line in 0..prefetched_lines { functions[next].code.prefetch(cache_line * line) }
    }

    var output = (fast.translate(functions, index)
        else plain.translate(functions, index)) catch refusal {
      return Batch { refusal }
    }

    spec literal = output
    take_shortcuts(edit output)
    proof shortcuts_finish_translation(functions, functions[index], literal, output)
    outputs.push(output)
  }

  outputs.reverse()
  Batch { outputs }
}
