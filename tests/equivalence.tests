import random
import regcode { BadCode, StackFunction, assemble }
import ./audit { audit }
import ./programs { comparisons, random_module }

fn random_arguments(edit rng: random.Rng) -> List<List<Int>> {
  [List.filled_by(3, _ => rng.between(-2, 3)), List.filled_by(3, _ => Int.wrap(rng.next()))]
}

test "a random module keeps every rule" (seed: u64) {
  var rng = random.new(seed)
  for depth in 0..6 {
    audit(random_module(edit rng, depth), random_arguments(edit rng))
  }
}

test "so does one with about as many values as a jump can take along" (seed: u64) {
  var rng = random.new(seed)
  audit(random_module(edit rng, 34), random_arguments(edit rng))
}

// Three values are on the stack, and the phrases leave three.
test "every short series of shuffles, assignments and joins keeps every rule" {
  phrases: List<Text> = [
    "swap",
    "rot",
    "neg",
    "drop; over",
    "drop; get 0",
    "dup; set 0",
    "set 0; get 1",
    "over; set 1",
    "dup; jump_if end",
    "get 0; swap; jump_unless end",
  ]

  for series in 0..phrases.size.pow(3) {
    middle = List.filled_by(3, place => phrases[series / phrases.size.pow(place) % phrases.size])
    code = assemble("get 0; get 1; neg; get 0; {middle.join("; ")}; end:; sub; sub; ret")
    audit([StackFunction { parameter_count: 2, local_count: 2, code }], [[3, 50], [0, 7], [7, 0]])
  }
}

test "every comparison branches the same way, for less, equal and greater" {
  comparison = each(comparisons + ["is_zero"])
  code =
    assemble("get 0; get 1; {comparison}; {each("jump_if", "jump_unless")} end; trap; end:; trap")
  audit([StackFunction { parameter_count: 2, local_count: 2, code }], [[-1, 0], [0, 0], [2, 1]])
}

test "damaged code is refused, or else keeps every rule" (seed: u64) {
  var rng = random.new(seed)
  intact = random_module(edit rng, 2)
  for _ in 0..10 {
    var functions = copy intact
    edit code = functions[3].code
    at = rng.below(code.size)
    match rng.below(4) {
      0 => code.truncate(at)
      1 => code.remove(at)
      else => code[at] = u8(rng.below(40))
    }

    _ = regcode.translate(functions) catch e {
      expect e.function == 3 and 0 <= e.offset <= functions[3].code.size
      continue
    }

    audit(functions, random_arguments(edit rng))
  }
}
