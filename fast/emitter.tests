// The fast translator may decline a function. Otherwise its output has to be the plain one's.
import random
import ../bench/application { compile_module }
import ../bench/functions { function_of }
import ../core/translator { Translator }
import ../tests/programs { damage, random_module }

// Returns how many of the functions were accepted.
fn compare(functions: [StackFunction]) -> Int {
  var fast = Emitter(), plain = Translator(), accepted = 0
  for index in 0..functions.size {
    output = fast.translate(functions, index) else continue
    expect output == plain.translate(functions, index)
    accepted += 1
  }

  accepted
}

// The function has three locals, of which two are parameters, and it can call itself.
fn is_accepted(source: Str) -> Bool { compare([function_of(source, 2, 3)]) == 1 }

test "all of a compiler's code is accepted" (seed: u32) {
  expect compare(compile_module(seed, 4, 0)) == 4
}

test "so is its code with switches" (seed: u32) {
  expect compare(compile_module(seed, 4, 0, switch_spacing: 2)) == 4
}

test "so is an initializer with thousands of constants, and the functions after it" {
  expect compare(compile_module(1, 20, 50_000)) == 20
}

test "random modules, up to the deepest stack and beyond" (seed: u64) {
  var rng = random.new(seed)
  for depth in [0, 1, 2, 3, 5, 29, 32] { _ = compare(random_module(edit rng, depth)) }
}

test "damaged code" (seed: u32) {
  var rng = random.new(seed)
  for intact in [
    random_module(edit rng, 2),
    compile_module(seed, 2, 0),
    compile_module(seed, 1, 0, 1),
  ] {
    for _ in 0..15 {
      var functions = copy intact
      damage(edit rng, edit functions[0])
      _ = compare(functions)
    }
  }
}

// Long functions leave more behind than short ones overwrite, and a declined one stops halfway.
test "what the scratch space held before makes no difference" (seed: u32) {
  var rng = random.new(seed)
  var functions = compile_module(seed, 4, 0) + compile_module(seed, 2, 0, 1)
  for depth in [0, 3, 34] { functions.append(random_module(edit rng, depth)) }
  for index in 0..functions.size {
    if rng.below(3) == 0 { damage(edit rng, edit functions[index]) }
  }

  fresh = List.filled_by(functions.size, index => {
    var unused = Emitter()
    unused.translate(functions, index)
  })

  var fast = Emitter(), plain = Translator()
  for _ in 0..40 {
    index = rng.below(functions.size)
    expect fast.translate(functions, index) == fresh[index]
    if fresh[index] is some(output) { expect output == plain.translate(functions, index) }
  }
}

test "code that no path reaches makes no instructions, whatever its operand" {
  last = 65_534
  phrase = each(
    "set {last}",
    "get {last}; set 0",
    "push -1; set 0",
    "call 0",
    "jump end",
    "switch end end",
  )
  expect compare([function_of("jump end; {phrase}; end:; trap", 0, 65_535)]) == 1
}

test "a dead jump to the end is accepted, wherever in a row the code ends" {
  ending = each(
    "jump_unless no; push 1; ret; jump end; no:; push 2; ret",
    "ret; jump end",
    "ret; switch end end",
    "ret; get 0; jump_if end; get 0; jump_unless end; get 0",
  )

  for before in 0..70 {
    expect is_accepted("get 0; {"neg; ".repeat(before)}{ending}; end:")
  }
}

test "steps that belong together are accepted in every lane of a row" {
  phrase = each(
    "get 0; get 1; add; set 0",
    "get 0; get 0; neg; dup; set 0; store",
    "get 0; get 1; lt; jump_unless end",
    "get 0; get 1; get 2; call 0; set 0; set 1",
    "get 0; get 1; jump_if a; push 1; jump b; a:; push 2; b:; store",
    "get 0; dup; jump_if a; drop; get 1; is_zero; a:; jump_if end",
    "get 0; get 1; jump_if a; ret; neg; a:; set 1",
    "get 0; jump b; a:; neg; b:; dup; jump_if a; drop",
    "get 0; neg; get 1; swap; neg; get 2; rot; call 0; store",
    "get 0; set 0",
    "get 0; switch a a end; a:",
    "get 1; get 0; switch a a b; a:; push 9; set 1; ret; b:; set 0",
    "get 1; get 0; neg; dup; switch a b c; a:; neg; b:; ret; c:; store",
    "jump b; a:; get 0; switch b end a c; c:; trap; b:; get 0; jump_if a",
    "get 1; jump b; a:; dup; switch c b; c:; neg; b:; dup; jump_if a; drop",
    "jump end; a:; get 0; switch a b; b:; jump a",
    "get 1; ".repeat(20) + "store; ".repeat(10),
  )

  for before in 0..70 {
    expect is_accepted("get 0; {"neg; ".repeat(before)}drop; {phrase}; end:; trap")
  }
}

// Three values are on the stack, and the phrases leave three.
test "every short series of shuffles, assignments, calls and branches" {
  phrases: List<Text> = [
    "swap",
    "rot",
    "neg",
    "drop; over",
    "dup; set 0",
    "set 0; get 1",
    "call 0; get 0",
    "call 0; set 0; get 0; push 1",
    "dup; jump_if end",
    "lt; get 1; jump_unless apart; get 1",
  ]

  for series in 0..phrases.size.pow(3) {
    middle = List.filled_by(3, place => phrases[series / phrases.size.pow(place) % phrases.size])
    source = "get 0; get 1; neg; get 0; {middle.join("; ")}; end:; sub; sub; ret; apart:; sub; ret"
    expect is_accepted(source) or middle.has("swap") or middle.has("rot")
  }
}

test "one spare is enough to shuffle results, and a call can read it" {
  expect is_accepted(
    "get 0; get 1; neg; swap; neg; call 0; get 0; get 1; neg; swap; neg; sub; store; trap"
  )
}

test "a call can have as many arguments as the stack holds" {
  for count in 0..=max_depth + 1 {
    source = "{List.filled_by(count, i => "push {i}; ").join("")}call 0; ret"
    accepted = compare([function_of(source, u8(count), 40)])
    expect accepted == Int(count <= max_depth)
  }
}

test "unusual code is declined" {
  expect not is_accepted(
    each(
      "get 0; ".repeat(max_depth + 1) + "ret",
      "get 0; ".repeat(300) + "ret",
      "get 0" + "; dup".repeat(300) + "; ret",

      // These need two spares, and an order for the copies at a join.
      "get 0; get 1; neg; swap; neg; get 0; get 0; neg; swap; neg; ret",
      "get 0; neg; get 1; neg; swap; top:; get 0; jump_if top; ret",

      // The depth at `back` isn't that of the jump before it.
      "jump on; back:; ret; on:; get 0; jump back",
    )
  )
}

test "paths into a label need the same depth" {
  expect not is_accepted(
    each(
      "get 0; jump_if end; get 1; end:; trap",
      "get 0; get 0; jump_if end; drop; end:; trap",
      "get 0; jump_if end; get 0; get 0; jump_if end; trap; end:; trap",
      "get 0; get 0; jump_if end; jump_if end; trap; end:; trap",
      "top:; get 0; jump top",
      "top:; get 0; get 0; switch top",
      "get 0; switch a b; a:; get 0; b:; trap",
      "get 0; get 0; switch a b; a:; drop; jump b; b:; trap",
      "get 0; top:; drop; jump top",
    )
  )
}
