// Makes valid modules at random, with shapes that no compiler would produce: shuffles everywhere,
// values carried through joins, jumps into loops, switches, and code that's never reached.
import random
import regcode { StackFunction, assemble }

pub const memory_size = 8

// With so few locals, one is often overwritten while it's remembered.
const local_count = 3

// The function at each position has that many parameters.
const function_count = 4

// An instruction or a few, with what they pop and push in all.
data Phrase { text: Text, pops: Int, pushes: Int }

const binary_ops: List<Text> = ["add", "sub", "mul", "bit_and", "bit_or", "bit_xor", "shl", "shr"]
pub const comparisons: List<Text> = ["eq", "ne", "lt", "le", "gt", "ge"]

// At most `depth` values are carried from one block to the next.
pub fn random_module(edit rng: random.Rng, depth: Int) -> List<StackFunction> {
  List.filled_by(function_count, parameters => StackFunction {
    parameter_count: u8(parameters),
    local_count,
    code: assemble(random_function(edit rng, depth)),
  })
}

// Changes a function a little. It's often still valid.
pub fn damage(edit rng: random.Rng, edit function: StackFunction) {
  edit code = function.code
  if code.is_empty() { return }
  at = rng.below(code.size)
  match rng.below(12) {
    0 | 1 => code.truncate(at)
    2 | 3 => code.remove(at)
    4 => code.insert(at, u8(rng.below(40)))
    5 => code[at] ^= u8(1 << rng.below(8))
    6 => function.local_count = u16(rng.below(function.local_count + 1))
    else => code[at] = u8(rng.below(40))
  }
}

fn random_function(edit rng: random.Rng, most_carried: Int) -> Text {
  // The depth at the start of each block. A block can jump to any that has the depth it ends with.
  depths = List.filled_by(1 + rng.below(7), block => {
    if block == 0 { 0 } else { max(0, most_carried - rng.below(3)) }
  })

  var source = ""
  for block, first_depth in depths {
    source.add("\nb{block}:; ")
    var depth = first_depth
    for _ in 0..rng.below(12) {
      phrase = random_phrase(edit rng)
      if phrase.pops > depth { continue }
      source.add("{phrase.text}; ")
      depth += phrase.pushes - phrase.pops
    }

    // A condition is sometimes just a value that was there already.
    for _ in 0..rng.below(3) {
      target = rng.below(depths.size)
      test = pick(edit rng, ["", "is_zero", "dup", pick(edit rng, comparisons)])
      needed = if test == "dup" { 0 } else if comparisons.has(test) { 2 } else { 1 }
      if depths[target] + needed == 0 { continue }
      reach_depth(edit rng, edit source, depth, depths[target] + needed)
      source.add("{test}; {pick(edit rng, ["jump_if", "jump_unless"])} b{target}; ")
      depth = depths[target]
    }

    ending = rng.below(10)
    if ending < 4 and block + 1 < depths.size {
      reach_depth(edit rng, edit source, depth, depths[block + 1])

      // This puts a result just before the label, where it mustn't be combined with what follows.
      if depths[block + 1] > 0 { source.add(pick(edit rng, ["", "neg", "is_zero"])) }
    } else if ending < 6 {
      target = rng.below(depths.size)
      reach_depth(edit rng, edit source, depth, depths[target])
      source.add("jump b{target}")
    } else if ending < 8 {
      carried = depths[rng.below(depths.size)]
      labels = List
        .filled_by(depths.size, target => target)
        .filter(target => depths[target] == carried and (target > block or rng.below(3) == 0))
        .map(target => "b{target}")

      // The arm that comes next has no other way in. A masked value usually takes an entry.
      own = "arm{block}"
      targets = List.filled_by(1 + rng.below(6), _ => pick(edit rng, labels + [own]))
      reach_depth(edit rng, edit source, depth, carried + 1)
      source.add("{pick(edit rng, ["", "push 3; bit_and"])}; switch {targets.join(" ")}; {own}:; ")
      source.add("get 0; {"add; ".repeat(carried)}ret")
    } else {
      // Adding up the whole stack shows each of its values to the test.
      source.add("get 0; {"add; ".repeat(depth)}{if rng.below(9) == 0 { "trap" } else { "ret" }}")
    }
  }

  source
}

fn reach_depth(edit rng: random.Rng, edit source: Text, from: Int, to: Int) {
  for _ in from..to { source.add("{random_push(edit rng)}; ") }
  for _ in to..from {
    source.add("{pick(edit rng, ["drop", "set {rng.below(local_count)}"])}; ")
  }
}

fn random_push(edit rng: random.Rng) -> Text {
  match rng.below(8) {
    0 => "push {rng.between(-2, 3)}"
    1 => "push {Int.wrap(rng.next()) >> rng.below(64)}"
    2 => "get {rng.below(local_count)}; push {rng.between(1, 99)}; add"
    else => "get {rng.below(local_count)}"
  }
}

fn random_phrase(edit rng: random.Rng) -> Phrase {
  local = rng.below(local_count)
  callee = rng.below(function_count)
  (text, pops, pushes): (Text, Int, Int) = match rng.below(24) {
    0..=4 => (random_push(edit rng), 0, 1)
    5..=7 => ("set {local}", 1, 0)
    8 => ("dup; set {local}", 1, 1)
    9 => ("drop", 1, 0)
    10 => ("dup", 1, 2)
    11..=12 => ("swap", 2, 2)
    13 => ("over", 2, 3)
    14..=15 => ("rot", 3, 3)
    16..=18 => (pick(edit rng, binary_ops), 2, 1)
    19 => (pick(edit rng, comparisons), 2, 1)
    20 => (pick(edit rng, ["neg", "is_zero", "push {memory_size - 1}; bit_and; load"]), 1, 1)
    21 => ("push {memory_size - 1}; bit_and; swap; store", 2, 0)
    22 => (pick(edit rng, ["div", "rem", "load; add"]), 2, 1)
    else => ("call {callee}", callee, 1)
  }

  Phrase { text, pops, pushes }
}

fn pick(edit rng: random.Rng, choices: [Text]) -> Text { choices[rng.below(choices.size)] }
