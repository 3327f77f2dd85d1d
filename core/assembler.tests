import ../bench/functions { ops_in }

test "the format, worked by hand" {
  expect assemble("get 258; push -2; add; ret") == [3, 2, 1, 0, 254, 10, 34]
  expect assemble("call 7") == [33, 7, 0, 0, 0]
  expect assemble("") == []
}

// Bytecode that's been saved depends on these numbers.
test "opcodes keep their numbers" {
  names = "push8 push32 push64 get set drop dup swap over rot add sub mul div rem bit_and bit_or "
    + "bit_xor shl shr eq ne lt le gt ge neg is_zero load store jump jump_if jump_unless call ret trap "
    + "switch"

  for opcode, name in names.words().list() { expect StackOp.all[opcode].name == name }
}

test "push takes the shortest form" {
  expect assemble("push 127") == [0, 127]
  expect assemble("push -128") == [0, 128]
  expect assemble("push 128") == [1, 128, 0, 0, 0]
  expect assemble("push -2147483648") == [1, 0, 0, 0, 128]
  expect assemble("push 2147483648") == [2, 0, 0, 0, 128, 0, 0, 0, 0]
}

test "a label can come before or after its jump" {
  source = """
    jump end  # This is a comment; and so is this.
    again:
    jump_if again
    end:; trap
    """

  expect assemble(source) == [30, 10, 0, 0, 0, 31, 5, 0, 0, 0, 35]
}

test "a switch has its count, its entries and then its default" {
  code =
    assemble("get 0; switch a b other; a:; push 10; ret; b:; push 20; ret; other:; push -1; ret")
  expect code[3..18] == [36, 2, 0, 18, 0, 0, 0, 21, 0, 0, 0, 24, 0, 0, 0]
  expect assemble("trap; top:; switch top") == [35, 36, 0, 0, 1, 0, 0, 0]
}

test "a switch can have 65,535 entries, and no more" {
  code = assemble("a:; trap; b:; switch {"a ".repeat(65_535)}b")
  expect code[1..4] == [36, 255, 255] and code[4 + 4 * 65_535..] == [1, 0, 0, 0]
  expect assemble("a:\nswitch {"a ".repeat(65_536)}a") fails BadAssembly { line: 2, .. }
}

test "a mistake is reported with its line" {
  statement = each(
    "hop",
    "get",
    "get x",
    "get 65536",
    "get -1",
    "push8 128",
    "add 0",
    "get 1 2",
    "jump",
    "jump nowhere",
    "top:",
    "switch",
    "switch 0",
    "switch nowhere",
    "switch nowhere top",
    "switch top nowhere",
  )

  expect assemble("top:\n\ndup; {statement}") fails BadAssembly { line: 3, .. }
}

test "a mistake's text has its statement, without the comment" {
  _ = assemble("get 0\npush8 128 # big") catch e {
    expect "{e}" == `line 2: can't assemble "push8 128"`
    return
  }

  expect false
}

test "an instruction that ends in a colon isn't taken for a label" {
  statement = each("jump_if top:", "ret done:", "ret :", "switch top top:")
  expect assemble("top:; get 0\n{statement}") fails BadAssembly { line: 2, .. }
}

// No label here has an instruction's name, so each word that does has to become that instruction.
test "whatever the punctuation, the text is refused or each instruction in it is assembled" {
  words: List<Text> = ["ret", "get", "jump", "0", "end", "end:", ":", ";", "\n"]
  first = each(words)
  var accepted = 0
  for series in 0..words.size.pow(3) {
    rest = List.filled_by(3, place => words[series / words.size.pow(place) % words.size])
    source = "{first} {rest.join(" ")}"
    code = assemble(source) catch _ { continue }
    expect ops_in(code) == source.words().filter_map(word => StackOp.from_name(word))
    accepted += 1
  }

  expect accepted > 0 or first is "0" | "end"
}
