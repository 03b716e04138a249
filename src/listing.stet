// Reads a program that's written as text, with a move on each line:
//
//           again -> jump.in    # A label stands for its move's number.
//   again:  inbox -> outbox
//           wait                # This is short for 0 -> bin.
import ./lines
import ./moves { Move, Program, Source, Target }

pub type Problem =
  | not_a_move
  | no_source(Text)
  | no_target(Text)
  | out_of_range(Text)
  | bad_label(Text)
  | repeated_label(Text)

pub type Mistake = bad_line(line: Int, problem: Problem) | no_moves

pub Mistake is Shown {
  fn text(self) -> Text {
    match self {
      :bad_line(line, problem) => "line {line}: {problem.message()}"
      :no_moves => "the listing has no moves"
    }
  }
}

fn Problem.message(self) -> Text {
  match self {
    :not_a_move => "expected FROM -> TO, or wait"
    :no_source(name) => "'{name}' isn't a number, a label or a desk to send from"
    :no_target(name) => "there's no desk '{name}' to send to"
    :out_of_range(name) => "{name} isn't between -32768 and 32767"
    :bad_label(name) => "'{name}' can't be a label, which is a word that isn't a desk's name"
    :repeated_label(name) => "there's already a label '{name}'"
  }
}

pub fn parse(text: Str) -> Program fails Mistake {
  // A move may name a later label, so the labels are collected first.
  var labels = Map<Text, Int>(), move_lines = List<(Int, Str)>()
  for index, whole in lines.of_text(text) {
    line = index + 1
    (code, _) = whole.cut('#')
    (before, after) = code.cut(':')
    if after is not none {
      name = before.trim()
      if not can_be_label(name) { fail :bad_line(line, :bad_label(name)) }
      if labels.has(name) { fail :bad_line(line, :repeated_label(name)) }
      labels[name] = move_lines.size
    }

    move = (after else before).trim()
    if not move.is_empty() { move_lines.push((line, move)) }
  }

  if move_lines.is_empty() { fail :no_moves }

  var program = List<Move>()
  for (line, move) in move_lines {
    program.push(parse_move(move, labels) catch problem { fail :bad_line(line, problem) })
  }

  program
}

fn can_be_label(name: Str) -> Bool {
  name.get(0) is some(first)
    and first.is_letter()
    and name.bytes.all(byte => byte.is_letter() or byte.is_digit() or byte == '_')
    and not Source.all.any(desk => desk.label == name)
    and not Target.all.any(desk => desk.label == name)
}

fn parse_move(text: Str, labels: Map<Text, Int>) -> Move fails Problem {
  if text == "wait" { return Move { from: :number, to: :bin } }

  (left, some(right)) = text.cut_text("->") else fail :not_a_move
  (source, target) = (left.trim(), right.trim())
  to = Target.all.first_where(desk => desk.label == target) else fail :no_target(target)
  if Source.all.first_where(desk => desk.label == source) is some(from) and from != :number {
    return Move { from, to }
  }

  number = labels.get(source) else source.to_int() else {
    fail if is_numeral(source) { Problem.out_of_range(source) } else { :no_source(source) }
  }

  Move { from: :number, to, number: i16.of(number) else fail :out_of_range(source) }
}

fn is_numeral(word: Str) -> Bool {
  digits = word.strip_prefix("+") else word.trim_prefix("-")
  not digits.is_empty() and digits.bytes.all(byte => byte.is_digit())
}
