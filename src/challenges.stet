// The puzzles: what each one asks, and the mail that it's judged on.
import random
import ./judge { Bag, Limit, Mail }

// The ticks to match for all of the bags together.
pub type ExpressTime = Int where it >= 1

// `limit` cuts off each bag.
pub table Challenge | express: ExpressTime | limit: Limit | task: Str                            | mail_rule: Str {
  forward           | 338                  | 100_000      | "Post every letter, in order."       | "one letter or more"
  postage           | 541                  | 100_000
    | "Each parcel is a weight and then a rate. Post weight * rate + 10 for each."
    | "three pairs of letters or more"
  heaviest          | 1_951                | 100_000      | "Post the largest letter."
    | "one letter or more, and none is negative"
  returns           | 2_128                | 100_000      | "Post the letters in reverse order." | "from 1 to 255 letters"
  ledger            | 35_000_062           | 200_000_000
    | "Start x at 0. For each k from n down to 1, set x to 31 * x + k. Post x."
    | "one letter, n, which is at least 1"
}

// Returns none if the mail breaks the challenge's rule.
pub fn Challenge.bag(self, take mail: Mail) -> Bag? {
  claim (result is not none) == @is_fair(mail)
  claim if result is some(bag) { bag.mail == mail and @is_answer(mail, bag.expected) }

  if not @allows(mail) { return none }
  Bag { expected: @answer(mail), mail }
}

// The bags that a program is judged on, which are the same in every run. The first is short, to be
// an example. The other short ones catch slips that long mail hides.
pub fn Challenge.bags(self) -> List<Bag> uses nothing {
  claim result.size >= 3
  claim every bag in result { @is_fair(bag.mail) and @is_answer(bag.mail, bag.expected) }

  (least, most) = (i32.min_value(), i32.max_value())
  all_mail: List<Mail> = match self {
    :forward => [[3, 0, -4], [most], scattered(1, 100, least, most), [-1, 8]]
    :postage => [
      [2, 5, 3, 7, 1, 9],
      [0, 8, -5, 2, 65_536, 65_536, most, 1],
      scattered(2, 200, 1, 9999),
    ]
    :heaviest => [
      [4, 9, 9, 2],
      [7],
      scattered(3, 100, 0, most),
      scattered(4, 100, 0, most).sorted(),
      [8, 3, 5],
      [2, 6, 5],
      [0, 0],
      [0, 1],
    ]
    :returns => [[5, 0, 7], [least], scattered(5, 255, least, most), [2, -9]]
    :ledger => [[3], [1], [5_000_000], [2]]
  }

  all_mail.map(mail => @bag(mail) else panic("a challenge's own mail follows its rule"))
}

fn scattered(seed: Int, count: Size, low: i32, high: i32) -> List<i32> {
  var rng = random.new(seed)
  List.filled_by(count, _ => i32(rng.between(low, high)))
}

fn Challenge.allows(self, mail: [i32]) -> Bool {
  match self {
    :forward => mail.size >= 1
    :postage => mail.size >= 6 and mail.size % 2 == 0
    :heaviest => mail.size >= 1 and mail.all(letter => letter >= 0)
    :returns => 1 <= mail.size <= 255
    :ledger => mail.size == 1 and mail[0] >= 1
  }
}

// The arithmetic wraps, as the clerks' does.
fn Challenge.answer(self, mail: [i32]) -> List<i32> {
  require @allows(mail)
  claim @is_answer(mail, result)

  match self {
    :forward => mail
    :postage => mail.chunks(2).map(parcel => parcel[0] *% parcel[1] +% 10)
    :heaviest => [mail.max() else panic("the mail isn't empty")]
    :returns => mail.reversed()
    :ledger => {
      var x = i32(0)
      for k in reverse 1..=mail[0] { x = x *% 31 +% k }
      [x]
    }
  }
}

// What each challenge's `mail_rule` says.
spec fn Challenge.is_fair(self, mail: [i32]) -> Bool {
  match self {
    :forward => mail.size > 0
    :postage => mail.size % 2 == 0 and mail.size / 2 >= 3
    :heaviest => mail.size > 0 and every letter in mail { letter >= 0 }
    :returns => 0 < mail.size < 256
    :ledger => mail is [n] and n > 0
  }
}

// What each challenge's `task` says.
spec fn Challenge.is_answer(self, mail: [i32], letters: [i32]) -> Bool {
  match self {
    :forward => letters == mail
    :postage => 2 * letters.size == mail.size and every at, letter in letters {
      letter == i32.wrap(Int(mail[2 * at]) * mail[2 * at + 1] + 10)
    }
    :heaviest => letters is [largest]
      and mail.has(largest)
      and every letter in mail { letter <= largest }
    :returns => letters.size == mail.size
      and every at, letter in letters { letter == mail[mail.size - 1 - at] }
    :ledger => mail is [n] and letters == [ledger_down_to(n, 1)]
  }
}

// This is x, once each k from n down to this one has been added.
spec fn ledger_down_to(n: Int, k: Int) -> i32 {
  decreases max(n - k + 1, 0)

  if k > n { 0 } else { i32.wrap(31 * Int(ledger_down_to(n, k + 1)) + k) }
}
