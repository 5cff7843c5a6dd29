// Selecting stretches and hours, and setting and showing their values.
import tasks
import server/scenarios { move_clock }
import ./harness { body_of, enter_forecast, run, send, sign_in, with_breeze, with_server }

with scenarios

test "a forecaster selects stretches and hours, and sets their values" {
  with_server(() => {
    expect send("ann", "SET waves 2") == "ERR unselected: SELECT some stretches and hours first"
    expect send("ann", "SELECT 2-3 now +6")
      == "OK selected Obrestad to Stad, 2027-01-07T06 until 2027-01-07T12"
    expect send("ann", "SET waves 2")
      == "OK set Obrestad to Stad, 2027-01-07T06 until 2027-01-07T12"
    expect send("ann", "STE waves 2") == "ERR unknown: that isn't a command, and HELP lists them"
  })
}

test "only the week ahead can be selected" {
  with_server(() => {
    expect send("ann", "SELECT all 2027-01-07T00 now") == "ERR past: those hours are over"
    expect send("ann", "SELECT all now +169").starts_with("ERR far")
    expect send("ann", "SELECT all 2027-01-07T00 +168")
      == "OK selected Lindesnes to Rørvik, 2027-01-07T06 until 2027-01-14T06"
  })
}

test "forecasters share the values, and each has their own selection" {
  with_server(() => {
    run("ann", ["SELECT 1-2 now +6"])
    run("bo", ["SELECT 2 +2 +4", "SET wind calm vis 300"])
    run("ann", ["SET waves 2"])
    expect send("ann", "SHOW") == """
        1 Lindesnes to Obrestad
          2027-01-07T06 2027-01-07T12  wind - waves 2.0 vis -
        2 Obrestad to Fedje
          2027-01-07T06 2027-01-07T08  wind - waves 2.0 vis -
          2027-01-07T08 2027-01-07T10  wind calm waves 2.0 vis 300
          2027-01-07T10 2027-01-07T12  wind - waves 2.0 vis -
      OK Lindesnes to Fedje, 2027-01-07T06 until 2027-01-07T12
      """
  })
}

test "edits of one stretch that are made at once are all kept" {
  with_server(() => {
    changes = ["wind e 5", "waves 1.5", "vis 9000"]
    for change in changes { sign_in(change, "ann") }
    simulate(only: [], () => {
      _ = tasks.map(changes, change => run(change, ["SELECT 1 now +1", "SET {change}"]))
    })

    expect send("wind e 5", "SHOW").contains("wind 090 5 waves 1.5 vis 9000")
  })
}

test "whatever fails, an edit is saved whole or not at all, and a confirmed one is kept" {
  with_server(() => {
    run("ann", ["SELECT all now +2"])
    reply = simulate(() => send("ann", "SET waves 3"))

    sign_in("later", "bo")
    run("later", ["SELECT all now +2"])
    saved = send("later", "SHOW").count("waves 3.0")
    expect saved == 4 or (saved == 0 and not reply.starts_with("OK"))
  })
}

test "a SET after a mistyped SELECT doesn't overwrite the gale that was selected before" {
  with_server(() => {
    enter_forecast()
    proof = send("bo", "PROOF +24")
    expect send("ann", each("SELECT 5 now +6", "SELCT 1 now +6")).starts_with("ERR")
    expect send("ann", "SET wind calm").starts_with("ERR unselected")
    expect send("bo", "PROOF +24") == proof
  })
}

// Each way to type the line with one character dropped, doubled or replaced.
fn slips(line: Str) -> List<Text> {
  var found = List<Text>()
  for at in 0..line.size {
    for typed in ["", line[at..at + 1].repeat(2), " ", "x", "6"] {
      found.push_unique("{line[..at]}{typed}{line[at + 1..]}")
    }
  }

  found
}

test "however a SELECT is mistyped, the next SET changes what its reply named, or nothing" {
  with_server(() => {
    for line in slips(each("SELECT 3-4 +12 +24", "select all 2027-01-06T12 2027-01-07T18")) {
      run("ann", ["SELECT 2 +100 +101"])
      expected = match send("ann", line).strip_prefix("OK selected ") {
        some(named) => "OK set {named}"
        none => "ERR unselected: SELECT some stretches and hours first"
      }

      expect send("ann", "SET waves 2") == expected
    }
  })
}

test "a refused command other than SELECT leaves the selection, so that it can be typed again" {
  with_server(() => {
    run("ann", ["SELECT 2 now +1"])
    for line in ["SET waves 2,5", "set wind sw", "SHOW all", "CHECK", "PROOF +1", "APPROVE"] {
      expect send("ann", line).starts_with("ERR")
      expect send("ann", "SET waves 2")
        == "OK set Obrestad to Fedje, 2027-01-07T06 until 2027-01-07T07"
    }
  })
}

test "a height with a sign or an exponent is refused, and any other is stored" {
  with_breeze(hours: 168, () => {
    for word in ["1e1", "1E1", "2e-1", "-0", "+2"] {
      expect send("ann", "SET waves {word}")
        == "ERR value: expected waves from 0 to 40 m, with at most one decimal"
      expect send("ann", "SHOW").count("waves 2.0 ") == 27
    }

    for (word, stored) in [
      ("0", "0.0"),
      (".5", "0.5"),
      ("2.", "2.0"),
      ("2.50", "2.5"),
      ("40", "40.0"),
    ] {
      run("ann", ["SET waves {word}"])
      expect send("ann", "SHOW").count("waves {stored} ") == 27
    }
  })
}

test "hours drop out of a selection as they pass, until it's all over" {
  with_breeze(() => {
    run("ann", ["SELECT 1 now +3"])
    move_clock(2h)
    expect body_of(send("ann", "SHOW")) == """
        1 Swedish border to Jomfruland
          2027-01-07T08 2027-01-07T09  wind 225 8 waves 2.0 vis 20000
      """

    move_clock(1h)
    for line in ["SHOW", "SET waves 3"] {
      expect send("ann", line) == "ERR past: those hours are over"
    }
  })
}
