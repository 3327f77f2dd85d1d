import random
import ../bench/application { compile_module }
import ../bench/functions { function_of }
import ../tests/programs { damage, random_module }

fn sized(size: Size) -> StackFunction { function_of("get 0; {"neg; ".repeat(size - 4)}ret") }

test "a module is shared out unless it's small, or mostly one long function" {
  expect batch_count(List.filled(9, sized(100)), 900) == 1
  expect batch_count(List.filled(90, sized(100)), 9000) == 4
  expect batch_count(List.filled(1500, sized(100)), 150_000) == 8
  expect batch_count([sized(140_000)] + List.filled(100, sized(100)), 150_000) == 1
}

test "large functions are spread out, and small ones fill the gaps" {
  functions = [10, 300, 10, 10, 400, 200, 10].map(size => sized(size))
  expect share_out(functions, 470, 2) == [0, 1, 0, 0, 0, 1, 0]
  expect share_out(List.filled(20, sized(10)), 100, 2)
    == List.filled(10, u8(0)) + List.filled(10, u8(1))
}

type Sizes = List<u8> where it.size <= 40

test "every function is translated once, in its place" (sizes: Sizes) {
  functions = sizes.map(size => sized(4 + 2 * Int(size)))
  expect translate(functions) == translator.translate(functions)
}

test "the first bad function is reported, whichever batch it's in" {
  var functions = List.filled(12, sized(600))
  functions[11] = sized(3000)
  first = each(0..12)
  for edit function in functions[first..] { function.code[3] = 255 }
  expect translate(functions) fails BadCode { function: (first), .. }
}

test "a damaged module gets the plain translator's output or refusal" (seed: u32) {
  var rng = random.new(seed)
  var functions = if seed % 2 == 0 {
    random_module(edit rng, 3)
  } else {
    compile_module(seed, 8, 0)
  }

  for _ in 0..rng.below(3) { damage(edit rng, edit functions[rng.below(functions.size)]) }

  expected = translator.translate(functions) catch refusal {
    expect translate(functions) fails (refusal)
    return
  }

  expect translate(functions) == expected
}
