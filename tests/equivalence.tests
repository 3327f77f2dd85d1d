import random
import regcode { assemble }
import ../bench/application { compile_module }
import ../bench/functions { function_of, function_with }
import ./audit { audit, audit_or_refusal }
import ./helpers { padding }
import ./programs { comparisons, damage, random_module }

fn random_arguments(edit rng: random.Rng) -> List<List<Int>> {
  [List.filled_by(3, _ => rng.between(-2, 3)), List.filled_by(3, _ => Int.wrap(rng.next()))]
}

test "a random module keeps every rule" (seed: u64) {
  var rng = random.new(seed)
  for depth in 0..6 {
    audit(random_module(edit rng, depth), random_arguments(edit rng))
  }
}

test "so does one with about as many values as a jump can take along" (seed: u64) {
  var rng = random.new(seed)
  audit(random_module(edit rng, 34), random_arguments(edit rng))
}

// Three values are on the stack, and the phrases leave three.
test "every short series of shuffles, assignments and joins keeps every rule" {
  phrases: List<Text> = [
    "swap",
    "rot",
    "neg",
    "drop; over",
    "drop; get 0",
    "dup; set 0",
    "set 0; get 1",
    "over; set 1",
    "dup; jump_if end",
    "get 0; swap; jump_unless end",
  ]

  for series in 0..phrases.size.pow(3) {
    middle = List.filled_by(3, place => phrases[series / phrases.size.pow(place) % phrases.size])
    source = "get 0; get 1; neg; get 0; {middle.join("; ")}; end:; sub; sub; ret"
    audit([function_of(source)], [[3, 50], [0, 7], [7, 0]])
  }
}

// Two values are below the switch's, and each arm leaves two.
test "every short switch keeps every rule, whatever its arms do" {
  before = each("", "swap", "rot", "drop; over", "drop; get 1; neg; rot")
  arms: List<Text> = ["", "swap", "push 9; set 0", "dup; set 1", "sub; ret", "jump c"]
  for labels in ["a", "a b", "c b a", "a a c b", "b c c a"] {
    for series in 0..arms.size.pow(2) {
      (a, b) = (arms[series % arms.size], arms[series / arms.size])
      function = function_of(
        "get 0; neg; get 1; get 0; {before}; switch {labels}; a:; {a}; b:; {b}; c:; sub; ret"
      )

      audit([function], [[0, 1], [1, 2], [2, 0], [-1, -1]])
    }
  }
}

test "every comparison branches the same way, for less, equal and greater" {
  comparison = each(comparisons + ["is_zero"])
  source = "get 0; get 1; {comparison}; {each("jump_if", "jump_unless")} end; trap; end:; trap"
  audit([function_of(source)], [[-1, 0], [0, 0], [2, 1]])
}

test "damaged code is refused for its first fault, or else keeps every rule" (seed: u64) {
  var rng = random.new(seed)
  intact = random_module(edit rng, 2)
  for _ in 0..10 {
    var functions = copy intact
    damage(edit rng, edit functions[3])
    _ = audit_or_refusal(functions, random_arguments(edit rng))
  }
}

test "so is a compiler's code with several faults, in any of its functions" (seed: u32) {
  var rng = random.new(seed)
  intact = compile_module(seed, 3, 0)
  for _ in 0..5 {
    var functions = copy intact
    for _ in 0..=rng.below(3) { damage(edit rng, edit functions[rng.below(3)]) }
    _ = audit_or_refusal(functions, [])
  }
}

test "so is every function of three instructions, with jumps to every offset" {
  var choices = ["get 0", "get 1", "drop", "dup", "call 0", "call 2", "ret", "trap"].map(
    source => assemble(source)
  )

  for target in 0..10 {
    choices.append([[30, u8(target), 0, 0, 0], [31, u8(target), 0, 0, 0]])
  }

  for target in [0, 3, 4, 7, 10, 11] { choices.push([36, 0, 0, u8(target), 0, 0, 0]) }

  first = each(choices)
  var valid = 0
  for second in choices {
    for third in choices {
      function = function_with(first + second + third, 1, 1)
      valid += Int(audit_or_refusal([padding(), function], [[0], [1]]))
    }
  }

  expect valid > 0 or first != assemble("get 0")
}
