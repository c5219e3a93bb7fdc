// Builds a game's code and data from text, since no other tool writes this console's files.
import ./machine { Opcode, constant_operand, data_start, instruction_size }

pub data Game { code: List<u8>, data: List<u8> }

pub table Problem | message: LogLine {
  unknown_word    | "there's no such instruction"
  bad_operands    | "these operands don't fit the instruction"
  bad_value       | "expected a number, a label, or label+number"
  out_of_range    | "the number doesn't fit"
  bad_label       | "a label can't be a register or a number, or have + or - in it"
  repeated_label  | "the label is already defined"
  dangling_label  | "the label has nothing after it"
  too_large       | "the game doesn't fit in the console's memory"
}

pub data Mistake { line: Int, problem: Problem }

Mistake is Shown {
  fn text(self) -> LogLine { "line {@line}: {@problem.message}" }
}

table Directive | width: Int {
  u8            | 1
  u16           | 2
  u32           | 4
}

type Statement { line: Int, word: Str, operands: List<Str> }

// Each label's address in the data, or its offset in the code.
type Labels = Map<Text, Int>

const separators = ascii_set(" \t,[]")

pub fn assemble(source: Str) -> Game fails Mistake {
  var statements = List<Statement>(), labels = Labels(), waiting = List<(Int, Str)>()
  var code_size = 0, data_size = 0
  for index, text in source.lines() {
    line = index + 1
    words = text.cut(';').0.split_in(separators).filter(word => not word.is_empty())
    var first = 0
    while words.get(first)?.strip_suffix(":") is some(label) {
      if not is_name(label) { fail Mistake { line, problem: :bad_label } }
      waiting.push((line, label))
      first += 1
    }

    if first == words.size { continue }
    statement = Statement { line, word: words[first], operands: copy words[first + 1..] }
    size = statement.data_size() catch problem { fail Mistake { line, problem } }
    for (label_line, label) in waiting {
      if labels.has(label) { fail Mistake { line: label_line, problem: :repeated_label } }
      labels[label] = if size is none { code_size } else { data_start + data_size }
    }

    waiting.clear()
    if size is some(bytes) { data_size += bytes } else { code_size += instruction_size }
    if code_size > machine.max_code_size or data_size > machine.max_data_size {
      fail Mistake { line, problem: :too_large }
    }

    statements.push(statement)
  }

  if waiting.first() is some((line, _)) { fail Mistake { line, problem: :dangling_label } }
  var game = Game { code: [], data: [] }
  for statement in statements {
    game.add(statement, labels) catch problem { fail Mistake { line: statement.line, problem } }
  }

  game
}

// Whether an operand that's this word can only be a label.
fn is_name(word: Str) -> Bool {
  register_number(word) is none and number(word) is none and split_sum(word).0 == word
}

// Returns none for an instruction.
fn Statement.data_size(self) -> Int? fails Problem {
  if @word == "zero" {
    [count] = @operands else fail :bad_operands
    return Int(u32.of(number(count) else fail :bad_value) else fail :out_of_range)
  }

  (try Directive.from_name(@word)).width * @operands.size
}

fn Game.add(edit self, statement: Statement, labels: Labels) fails Problem {
  if Directive.from_name(statement.word) is some(directive) {
    for operand in statement.operands {
      bytes = bits(value(operand, labels), directive.width).be_bytes()
      @data.extend(bytes[4 - directive.width..])
    }
  } else if statement.data_size() is some(size) {
    @data.grow_by(size, 0)
  } else {
    @code.extend(encode(statement, labels))
  }
}

fn encode(statement: Statement, labels: Labels) -> List<u8> fails Problem {
  opcode = Opcode.from_name(statement.word) else fail :unknown_word
  operands = statement.operands[..]
  (a, b, (c, constant)) = match opcode {
    :func => {
      [count] = operands else fail :bad_operands
      (machine.Register.of(value(count, labels)) else fail :out_of_range, 0, (0, 0))
    }
    :ret => {
      [result] = operands else fail :bad_operands
      (0, 0, operand(result, labels))
    }
    :call => {
      [result, target] = operands else fail :bad_operands
      (register(result), 0, (0, value(target, labels)))
    }
    :jump => {
      [target] = operands else fail :bad_operands
      (0, 0, (0, value(target, labels)))
    }
    :move => {
      [result, from] = operands else fail :bad_operands
      (register(result), 0, operand(from, labels))
    }
    :out => {
      [from] = operands else fail :bad_operands
      (register(from), 0, (0, 0))
    }
    :add | :sub | :mul | :band | :bor | :bxor | :shl | :shr => {
      [result, left, right] = operands else fail :bad_operands
      (register(result), register(left), operand(right, labels))
    }
    :load8 | :load16 | :load32 | :store8 | :store16 | :store32 => {
      [other, address] = operands else fail :bad_operands
      (base, offset) = split_sum(address)
      (register(other), register(base), (0, value(offset, labels)))
    }
    :beq | :bne | :blt | :bge => {
      [left, right, target] = operands else fail :bad_operands
      (register(left), register(right), (0, value(target, labels)))
    }
  }

  concat([[opcode.byte, u8(a), u8(b), u8(c)], bits(constant, 4).be_bytes()])
}

// Returns an instruction's register byte and constant, for an operand that can be either.
fn operand(word: Str, labels: Labels) -> (Int, Int) fails Problem {
  if register_number(word) is some(found) { return (found, 0) }
  (constant_operand, value(word, labels))
}

fn register_number(word: Str) -> Int? {
  (try word.strip_prefix("r")).parse_digits_max(10, machine.register_count - 1)
}

fn register(word: Str) -> Int fails Problem { register_number(word) else fail :bad_operands }

// Splits "a+4" into "a" and "4", "a-4" into "a" and "-4", and "a" into "a" and "0".
fn split_sum(word: Str) -> (Str, Str) {
  if word.cut('+') is (left, some(right)) { return (left, right) }
  if word.find('-') is some(at) { (word[..at], word[at..]) } else { (word, "0") }
}

fn number(word: Str) -> Int? {
  if word.strip_prefix("0x") is some(digits) { digits.parse_digits(16) } else { word.to_int() }
}

fn value(word: Str, labels: Labels) -> Int fails Problem {
  if number(word) is some(plain) { return plain }
  (label, offset) = split_sum(word)
  address = labels.get(label) else fail :bad_value
  address.checked_add(number(offset) else fail :bad_value) else fail :out_of_range
}

// Accepts a number that fits in `width` bytes, whether it's signed or unsigned.
fn bits(n: Int, width: Int) -> u32 fails Problem {
  if not -(1 << (8 * width - 1)) <= n < (1 << (8 * width)) { fail :out_of_range }
  u32.wrap(n)
}
