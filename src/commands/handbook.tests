// `challenges`, `desks` and `sheet`, which print what's built in.
import server/scenarios { run_command }
import ../main { printed, with_tool }

test "the handbook gives a challenge's terms, the desks' bytes and the delays" with scenarios {
  with_tool(() => {
    expect run_command("challenges").stdout.contains("""
      postage: Each parcel is a weight and then a rate. Post weight * rate + 10 for each.
        mail     three pairs of letters or more
        example  2 5 3 7 1 9  =>  20 31 19
        express  541 ticks for all 3 bags
        limit    100,000 ticks for each
      """)

    desks = run_command("desks").stdout.lines()
    expect desks.has("  21  mul.go    starts mul.in * capsule")
    expect desks.has("Delays: adder 2, comparer 3, fetcher 4, multiplier 5, dispatcher 3.")
  })
}

test "sheet prints a challenge with all of its bags" with scenarios {
  with_tool(() => {
    expect run_command("sheet ledger") == printed(0, [
      "task: Start x at 0. For each k from n down to 1, set x to 31 * x + k. Post x.",
      "limit: 200000000",
      "bag: 3 => 2946",
      "bag: 1 => 1",
      "bag: 5000000 => -775546272",
      "bag: 2 => 63",
      "express: 35000062",
    ])

    expect run_command("sheet juggling").exit_code == 2
  })
}
