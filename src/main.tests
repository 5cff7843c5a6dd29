// Scenes of the server's start and of its connections. Those of its commands are in scenes/.
import io
import server/scenarios { run_command, wait, write_bytes }
import ./scenes/harness {
  forecasters, issue, run, sample_config, sample_with_points, send, with_breeze, with_server,
}

with scenarios

test "without a valid token, the connection is closed and nothing is run" {
  with_server(() => {
    first_line = each("LOGIN token-of-eve-0123456789", "LOGIN", "SHOW")
    reply = write_bytes("eve", "{first_line}\nSELECT all now +1\nSET waves 9\n", 1s)
    expect reply.bytes().ends_with("your token\nERR login: expected LOGIN and a valid token\n")
    expect reply.is_closed()
  })
}

test "a console stays open through a quiet hour, until QUIT" {
  with_server(() => {
    wait(1h, jumps: 10)
    reply = write_bytes("ann", "\r\nquit\r\n", 1s)
    expect reply.bytes() == "OK goodbye\n" and reply.is_closed()
  })
}

test "silence closes a connection after a minute, or after 12 hours once it has signed in" {
  with_server(() => {
    expect not write_bytes("eve", "", 1s).is_closed()
    wait(50s)
    expect not write_bytes("eve", "", 1s).is_closed()
    wait(15s)
    expect send("eve", "").ends_with("ERR idle: nothing was sent for too long")

    wait(11h + 55m, jumps: 10)
    run("ann", ["COAST"])
    wait(10m, jumps: 2)
    expect write_bytes("bo", "", 1s).is_closed()
  })
}

test "a line of over 1,024 bytes closes the connection" {
  with_server(() => {
    run("ann", ["COAST".pad_end(1024)])
    reply = write_bytes("ann", "{"COAST".pad_end(1025)}\n", 1s)
    expect reply.bytes() == "ERR long: a line is at most 1024 bytes\n" and reply.is_closed()
  })
}

test "the console lists its commands and its stretches" {
  with_server(() => {
    expect send("ann", "HELP").contains("  SELECT all|N|N-M FROM UNTIL ")
    expect send("ann", "HELP").contains("\n  WARNINGS ")
    expect send("ann", "COAST") == """
        1 Lindesnes to Obrestad
        2 Obrestad to Fedje
        3 Fedje to Stad
        4 Stad to Rørvik
      OK 4 stretches
      """
  })
}

test "a second LOGIN is an unknown command, and doesn't change who approves" {
  with_breeze(() => {
    run("ann", ["PROOF +24"])
    expect send("ann", "LOGIN token-of-bo-0123456789").starts_with("ERR unknown")
    expect send("ann", "APPROVE").starts_with("ERR unproofed")
    expect send("ann", "SHOW").starts_with("ERR unselected")
    issue(:full("+24"), 1)
    expect send("ann", "BULLETIN").contains("OK bulletin 1, approved by ann ")
  })
}

test "a bad config stops the server before it listens or saves, with the reason" {
  bad_points = "must be 2 to 101 different names"
  (config, reason) = each(
    (sample_with_points(points => points + [`"Stad"`]), bad_points),
    (sample_with_points(points => points[..1]), bad_points),
    (sample_with_points(_ => List.filled_by(102, at => "\"Point {at}\"")), bad_points),
    (sample_config.replace("gale", "x".repeat(41)), "must be 1 to 40 bytes of printable text"),
    (sample_config.replace(`"speed": 5`, `"speed": 0`), "speed must be at least 1"),
    (sample_config.replace(`"direction": 30`, `"direction": 91`), "direction must be 0 to 90"),
  )

  // A scene's disk already has a folder named data.
  scenarios.run(main, autostart: false, settings: ["FORECASTERS={forecasters}", "DATA=new"], () => {
    scenarios.write_file("config.json", config)
    outcome = run_command("--listen 127.0.0.1:8090 --config config.json")
    expect outcome.exit_code == 2 and outcome.stderr.contains(reason)
    expect outcome.stdout.is_empty()
    expect io.list_names("new") fails io.Error { reason: :missing, .. }
  })
}
