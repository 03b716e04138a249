// A challenge that's written as text, so that players can set their own and pass them on:
//
//   task: Post each letter doubled.
//   limit: 100000
//   bag: 1 2 3 => 2 4 6
//   bag: -5 => -10
//   express: 28
import ./challenges { Challenge, ExpressTime }
import ./judge { Bag, Limit, Mail, max_letters }
import ./lines

const default_limit = 100_000
const blanks = ascii_set(" \t")

// A task is printed as it was written, and may be someone else's, so it mustn't steer a terminal.
pub type Task = Text where is_printable(it)

fn is_printable(text: Str) -> Bool {
  text.chars.all(char => char == '\t' or Int(char) is not 0x00..=0x1f | 0x7f..=0x9f)
}

pub data Form<B> { task: Task, limit: Limit, express: ExpressTime?, bags: List<B> }
  where bags.size >= 1

// Every bag on a Sheet has its answer, so it can be played. A Draft has to be set first.
pub type Sheet = Form<Bag>
pub type Draft = Form<DraftBag>

// A bag that has no answer yet is open.
pub data DraftBag { mail: Mail, answer: List<i32>? = none }

pub fn of(challenge: Challenge) -> Sheet {
  Sheet {
    task: Task.of(challenge.task) else panic("a challenge's own task is printable"),
    limit: challenge.limit,
    express: challenge.express,
    bags: challenge.bags(),
  }
}

pub fn write<E>(sheet: Sheet, print: fn([u8]) fails E) fails E {
  print("task: {sheet.task}\n")
  print("limit: {sheet.limit}\n")
  for bag in sheet.bags {
    print("bag:{side_text(bag.mail)} =>{side_text(bag.expected)}\n")
  }

  // This comes last, so that a sheet that's cut short can't keep its time and lose a bag.
  if sheet.express is some(time) { print("express: {time}\n") }
}

// Each number brings the space before it, so that an empty side leaves none.
fn side_text(letters: [i32]) -> Text { letters.map(letter => " {letter}").join("") }

pub type Mistake = bad_line(line: Int, problem: Problem) | no_task | no_bag | no_task_or_bag

pub type Problem =
  | not_utf8
  | unknown_line
  | repeated(name: Text)
  | empty_task
  | control_in_task
  | not_ticks(name: Text)
  | not_a_letter(Text)
  | too_many_letters
  | open_bag

pub Mistake is Shown {
  fn text(self) -> Text {
    match self {
      :bad_line(line, problem) => "line {line}: {problem.message()}"
      :no_task => "the sheet has no task"
      :no_bag => "the sheet has no bag"
      :no_task_or_bag => "the sheet has no task and no bag"
    }
  }
}

fn Problem.message(self) -> Text {
  match self {
    :not_utf8 => "this isn't UTF-8"
    :unknown_line => "expected task:, limit:, express: or bag:"
    :repeated(name) => "'{name}' was given already"
    :empty_task => "the task is empty"
    :control_in_task => "the task holds a control character other than a tab"
    :not_ticks(name) => "'{name}' has to be an integer from 1 to {Int.max_value()}"
    :not_a_letter(word) => "'{word}' isn't a 32-bit number"
    :too_many_letters => "a side of a bag has at most {max_letters.with_commas()} numbers"
    :open_bag => "this bag has no answer yet, so the sheet has to be set first"
  }
}

// What the lines so far have said.
type Reading<B: Owned> {
  task: Task? = none,
  limit: Limit? = none,
  express: ExpressTime? = none,
  bags: List<B> = [],
}

pub fn parse(bytes: [u8]) -> Sheet fails Mistake { parse_form(bytes, parse_answered_bag) }

pub fn parse_draft(bytes: [u8]) -> Draft fails Mistake { parse_form(bytes, parse_bag) }

fn parse_form<B: Owned>(bytes: [u8], read_bag: fn(Str) -> B fails Problem) -> Form<B>
    fails Mistake {
  var reading = Reading<B> {}

  // Each line is decoded by itself, so that bad UTF-8 can't hide a mistake on an earlier one.
  for index, line in lines.of_bytes(bytes) {
    reading.add(line, read_bag) catch problem { fail :bad_line(index + 1, problem) }
  }

  Reading { task, limit, express, bags } = take reading
  if bags.is_empty() {
    fail if task is none { Mistake.no_task_or_bag } else { :no_bag }
  }

  Form { task: task else fail :no_task, limit: limit else default_limit, express, bags }
}

fn Reading.add(edit self, bytes: [u8], read_bag: fn(Str) -> B fails Problem) fails Problem {
  line = (bytes.utf8() else fail :not_utf8).trim_chars(blanks)
  if line.is_empty() or line.starts_with("#") { return }

  (name, some(rest)) = line.cut(':') else fail :unknown_line
  value = rest.trim_chars(blanks)
  match name {
    "task" => {
      if @task is not none { fail :repeated(name) }
      if value.is_empty() { fail :empty_task }
      @task = Task.of(value) else fail :control_in_task
    }
    "limit" => {
      if @limit is not none { fail :repeated(name) }
      @limit = parse_limit(value) else fail :not_ticks(name)
    }
    "express" => {
      if @express is not none { fail :repeated(name) }
      @express = parse_express_time(value) else fail :not_ticks(name)
    }
    "bag" => @bags.push(read_bag(value))
    else => fail :unknown_line
  }
}

fn parse_limit(value: Str) -> Limit? { Limit.of(try value.to_int()) }

fn parse_express_time(value: Str) -> ExpressTime? { ExpressTime.of(try value.to_int()) }

fn parse_bag(value: Str) -> DraftBag fails Problem {
  (left, some(right)) = value.cut_text("=>") else return DraftBag { mail: parse_side(value) }
  DraftBag { mail: parse_side(left), answer: parse_side(right) }
}

fn parse_answered_bag(value: Str) -> Bag fails Problem {
  DraftBag { mail, answer } = parse_bag(value)
  Bag { mail, expected: answer else fail :open_bag }
}

fn parse_side(text: Str) -> Mail fails Problem {
  var letters: Mail = []
  for word in text.split_in(blanks) {
    if word.is_empty() { continue }
    letter = parse_letter(word) else fail :not_a_letter(word)
    if letters.size == max_letters { fail :too_many_letters }
    letters.push(letter)
  }

  letters
}

// `--mail` writes its letters as a sheet does.
pub fn parse_letter(word: Str) -> i32? { i32.of(try word.to_int()) }
