// Shares a module's functions among the processor's cores.
import parallel
import ../fast/emitter { Emitter }
import ./register_code { RegisterFunction }
import ./stack_code { StackFunction }
import ./translator { Translator }
import ./decoder { BadCode }

// A batch with fewer bytes than this takes less time to translate than to hand to another core.
const smallest_batch = 1000

// Each batch makes its own scratch space, so a few large ones are quickest.
const usual_batch_count = 4
const largest_batch = 32_000

pub fn translate(functions: [StackFunction]) -> List<RegisterFunction> fails BadCode {
  tested claim same as translator.translate

  bounds = batch_bounds(functions)

  // This fails as the first batch to fail does, so the first bad function is the one reported.
  batches = parallel.filled_by(bounds.size - 1, batch => {
    largest = functions[bounds[batch]..bounds[batch + 1]].max_by(function => function.code.size)
    var fast = Emitter(largest?.code.size else 0), plain = Translator()
    List.filled_by(bounds[batch + 1] - bounds[batch], index => {
      function = bounds[batch] + index
      fast.translate(functions, function) else plain.translate(functions, function)
    })
  })

  var translated = List<RegisterFunction>()
  translated.reserve_exact(functions.size)
  for batch in take batches { translated.append(batch) }
  translated
}

// Returns where each batch starts, and then the number of functions. The batches have about the
// same number of bytes.
fn batch_bounds(functions: [StackFunction]) -> List<Int> {
  total = functions.sum(function => function.code.size)
  share = (total / usual_batch_count).clamp(smallest_batch, largest_batch)
  var bounds: List<Int> = [0], before = 0, goal = share
  for index, function in functions {
    // A function belongs to the batch that its middle falls in.
    middle = before + function.code.size / 2
    if index > 0 and middle > goal {
      bounds.push(index)
      goal = middle.round_up(share)
    }

    before += function.code.size
  }

  bounds.push(functions.size)
  bounds
}
