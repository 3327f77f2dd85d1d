// Translates and runs one function, for tests that are worked by hand. Each helper tries the
// function both alone and in a padded module, so that a short one meets both translators.
import regcode { BadCode, Problem, RegisterFunction, StackFunction }
import sim
import tasks
import ../bench/functions { function_of, function_with }
import ../core/batches { tiny_module }
import ../demo/register_machine
import ../demo/runtime { Place, Trap }
import ../demo/stack_machine
import ./faults { first_fault }

// A run that takes longer than this is stopped, so that an endless loop fails its test.
const max_steps = 100_000

// A module with this in it is long enough to bring in the fast translator.
pub fn padding() -> StackFunction { function_of("trap; ".repeat(tiny_module)) }

pub fn translated(function: StackFunction) -> RegisterFunction {
  output = regcode.translate([function])[0]
  expect regcode.translate([function, padding()])[0] == output
  output
}

// Returns each instruction with its original offset.
pub fn lines_of(output: RegisterFunction) -> List<Text> {
  List.filled_by(output.instructions.size, address => {
    "{output.describe(output.instructions[address])} @{output.offsets[address]}"
  })
}

pub fn listed(source: Str, local_count: u16 = 2) -> List<Text> {
  lines_of(translated(function_of(source, 2, local_count)))
}

// Returns what both machines return. The stack machine may only run code that's been accepted.
pub fn answer(source: Str, first: Int, second: Int = 0) -> Int {
  function = function_of(source)
  output = translated(function)
  var memory = List<Int>(), steps = 0
  found = stack_machine.run([function], 0, [first, second], edit memory, (index, offset, _) => {
    steps += 1
    if steps > max_steps {
      fail Trap { place: Place { function: index, offset }, reason: :stopped }
    }
  })

  expect register_machine.run([output], 0, [first, second], edit memory, (_, _, _) => {}) == found

  found
}

pub fn expect_refusal(code: [u8], problem: Problem, offset: Int) {
  (function, refusal) = (function_with(code), BadCode { function: 0, offset, problem })
  expect first_fault([function]) == refusal
  expect regcode.translate([function]) fails (refusal)
  expect regcode.translate([function, padding()]) fails (refusal)
}

pub fn expect_panic<T: Owned + Copy>(work: fn() -> T) {
  sim.allow_panics(1)
  expect tasks.isolated(() => work()) fails tasks.StopReport { reason: :panic, .. }
}
