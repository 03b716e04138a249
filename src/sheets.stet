// A challenge that's written as text, so that players can set their own and pass them on:
//
//   task: Post each letter doubled.
//   limit: 100000
//   express: 28
//   bag: 1 2 3 => 2 4 6
//   bag: -5 => -10
import ./challenges { Challenge }
import ./judge { Bag, Limit }

// The ticks to match for all of the bags together.
pub type ExpressTime = Int where it >= 1

pub data Sheet { task: Text, limit: Limit, express: ExpressTime?, bags: List<Bag> }
  where bags.size >= 1

pub fn of(challenge: Challenge) -> Sheet {
  Sheet {
    task: challenge.task,
    limit: challenge.limit,
    express: ExpressTime(challenge.express),
    bags: challenge.bags(),
  }
}

pub fn write<E>(sheet: Sheet, print: fn([u8]) fails E) fails E {
  print("task: {sheet.task}\n")
  print("limit: {sheet.limit}\n")
  if sheet.express is some(time) { print("express: {time}\n") }
  for bag in sheet.bags {
    print("bag:{side_text(bag.mail)} =>{side_text(bag.expected)}\n")
  }
}

// Each number brings the space before it, so that an empty side leaves none.
fn side_text(letters: [i32]) -> Text { letters.map(letter => " {letter}").join("") }
