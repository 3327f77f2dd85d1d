// Makes stack bytecode from text, for examples and tests.
import ./stack_code { StackOp, max_entries, target_position }

// The statement that couldn't be assembled. Lines are counted from 1.
pub data BadAssembly { line: Int, statement: Text }

pub BadAssembly is Shown {
  fn text(self) -> Text { "line {@line}: can't assemble \"{@statement}\"" }
}

type Statement { line: Int, text: Str }

// A target, at this offset, that's filled in once all the labels are known.
type Reference { offset: Int, label: Str, statement: Statement }

// Statements are separated by line breaks or semicolons, and # starts a comment. A statement is a
// label of one word, as in "again:", or an instruction, as in "get 0" or "jump again". "push"
// stands for the shortest of push8, push32 and push64 that fits. In "switch a b other", the last
// label is the default.
pub fn assemble(source: Str) -> List<u8> fails BadAssembly {
  var code = List<u8>(), labels = Map<Text, Int>(), references = List<Reference>()
  for statement in statements(source) {
    invariant every reference in references { 0 <= reference.offset <= code.size - 4 }

    if parse_label(statement.text) is some(label) {
      if labels.has(label) { fail statement.refusal() }
      labels[label] = code.size
    } else if parse_jump(statement.text) is some((op, label)) {
      references.push(Reference { offset: code.size + 1, label, statement })
      op.append_to(edit code)
    } else if parse_switch(statement.text) is some(targets) {
      start = code.size
      StackOp.append_switch(edit code, List.filled(targets.size - 1, u32(0)), 0)
      for place, label in targets {
        references.push(Reference { offset: target_position(start, place), label, statement })
      }
    } else {
      (op, operand) = parse_instruction(statement.text) else fail statement.refusal()
      op.append_to(edit code, operand)
    }
  }

  for reference in references {
    offset = labels.get(reference.label) else fail reference.statement.refusal()
    target = u32.of(offset) else fail reference.statement.refusal()
    code.store_le32(reference.offset, target)
  }

  code
}

fn statements(source: Str) -> List<Statement> {
  var found = List<Statement>()
  for index, line in source.lines() {
    for text in line.cut('#').0.split(';') {
      if not text.is_blank() { found.push(Statement { line: index + 1, text: text.trim() }) }
    }
  }

  found
}

fn Statement.refusal(self) -> BadAssembly { BadAssembly { line: @line, statement: @text } }

fn parse_label(text: Str) -> Str? {
  [word] = text.words().list() else return none
  word.strip_suffix(":")
}

fn parse_jump(text: Str) -> (StackOp, Str)? {
  [name, label] = text.words().list() else return none
  op = try StackOp.from_name(name)
  if op.operand is :target { (op, label) } else { none }
}

// Returns the labels of the entries and the default.
fn parse_switch(text: Str) -> List<Str>? {
  var words = text.words().list()
  if words.first() != "switch" { return none }
  _ = words.remove(0)
  if 1 <= words.size <= max_entries + 1 { words } else { none }
}

fn parse_instruction(text: Str) -> (StackOp, Int)? {
  match text.words().list() {
    [name] => {
      op = try StackOp.from_name(name)
      if op.operand is :nothing { (op, 0) } else { none }
    }
    [name, digits] => {
      number = try digits.to_int()
      op = if name == "push" { StackOp.for_constant(number) } else { try StackOp.from_name(name) }
      if op.operand is not :nothing and op.operand.can_hold(number) { (op, number) } else { none }
    }
    else => none
  }
}
