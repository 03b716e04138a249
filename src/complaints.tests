// What a player is told is wrong with a program, a listing or a sheet, or else "accepted".
pub fn of<T: Owned, E: Shown>(parse: fn() -> T fails E) -> Text {
  _ = parse() catch mistake { return "{mistake}" }
  "accepted"
}
