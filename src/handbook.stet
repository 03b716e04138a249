// What a player needs to know, printed from the tables that the office runs by.
import unicode
import ./challenges { Challenge }
import ./clerks { Clerk }
import ./judge
import ./moves { Source, Target }
import ./office

pub fn desks() -> Text {
  sources = Source.all.map(desk => desk_row(desk.code, desk.label, desk.help))
  targets = Target.all.map(desk => desk_row(desk.code, desk.label, desk.help))
  delays = Clerk.all.map(clerk => "{clerk.name} {clerk.delay}")
  """
    A move is four bytes: FROM, TO, and a signed 16-bit number, high byte first.
    The number has to be 0 unless FROM is 00. One move is made on each tick.

    FROM
    {unicode.format_table(sources, [])}
    TO
    {unicode.format_table(targets, [])}
    Delays: {delays.join(", ")}.
    An answer that's started on tick t lands in time for the move on tick t + delay.
    Moves are numbered from 0, and pigeonholes from 0 to {office.pigeonhole_count - 1}.

    """
}

fn desk_row(code: u8, label: Str, help: Str) -> List<Text> { ["  {code.hex(2)}", label, help] }

pub fn challenge_list() -> Text {
  Challenge.all.map(challenge => describe(challenge)).join("\n")
}

fn describe(challenge: Challenge) -> Text {
  bags = challenge.bags()
  express = judge.ticks_text(challenge.express)
  """
    {challenge.name}: {challenge.task}
      mail     {challenge.mail_rule}
      example  {spaced(bags[0].mail)}  =>  {spaced(bags[0].expected)}
      express  {express} for all {bags.size} bags
      limit    {judge.ticks_text(challenge.limit)} for each

    """
}

fn spaced(letters: [i32]) -> Text { letters.map(letter => "{letter}").join(" ") }
