// Handles one connection. A reply is any number of indented or empty lines, and then one that
// begins with OK or ERR.
import error
import net
import server/auth_throttle
import server/config { Tokens }
import server/listener
import ./office { Office }
import ./console { Session }
import ./refusal { Refusal }

const max_line_size = 1024

pub const options = listener.Options { shutdown_timeout: 4s }

// Once signed in, a forecaster may leave the console open for a whole shift.
const signed_in_idle_timeout = 12h

pub fn handle_connection(edit connection: listener.Connection, office: Office, tokens: Tokens) {
  // **Sign-in.** No command runs without a valid token, or under anyone else's name.
  claim before Session.run(session, _, _) {
    auth_throttle.verify_token_text returned :valid(session.forecaster)
  }

  var session = Session { forecaster: sign_in(edit connection, tokens) else return }
  connection.idle_timeout = signed_in_idle_timeout
  loop {
    line = next_line(edit connection)
    if line.trim().equals_no_case_ascii("quit") { return connection.send("OK goodbye\n") }
    if not line.is_blank() { connection.send(respond(edit session, line, office)) }
  }
}

// Returns the forecaster's name, or none if the connection should be closed. A client that doesn't
// begin with LOGIN may be speaking another protocol, so it gets no second try.
fn sign_in(edit connection: listener.Connection, tokens: Tokens) -> Text? {
  connection.send("OK Coastal Forecast Composer: send LOGIN and your token\n")
  line = next_line(edit connection)
  outcome = match line.words().list() {
    [verb, token] if verb.equals_no_case_ascii("login") =>
      auth_throttle.verify_token_text(connection.socket, token, tokens)
    else => :invalid
  }

  match outcome {
    :valid(name) => {
      connection.send("OK hello {name}: HELP lists the commands\n")
      return name
    }
    :invalid => connection.send("ERR login: expected LOGIN and a valid token\n")
    :try_later => connection.send("ERR later: there have been too many wrong tokens\n")
  }

  none
}

fn next_line(edit connection: listener.Connection) -> Text {
  connection.mark_idle()  // A shutdown doesn't wait for a connection that is between requests.
  connection.read_line(max_line_size).utf8_lossy()
}

fn respond(edit session: Session, line: Str, office: Office) -> Text {
  reply = session.run(line, office) catch e {
    match e {
      Refusal(refusal) => return "ERR {refusal.reply()}\n"
      error.Error(failure) => {
        Log.line("can't save a change: {failure}")
        if failure.had_no_effect() { return "ERR unsaved: nothing was saved, so try again\n" }
        return "ERR unsure: it may have been saved, so look before you try again\n"
      }
    }
  }

  var text = ""
  for body_line in reply.body.lines() {
    text.add(if body_line.is_empty() { "\n" } else { "  {body_line}\n" })
  }

  text + "OK {reply.status}\n"
}

pub fn send_goodbye(socket: net.Conn, reason: listener.EndReason) {
  match reason {
    :full => _ = Net.write(socket, "ERR full: the server has no room\n")
    :idle => _ = Net.write(socket, "ERR idle: nothing was sent for too long\n")
    :too_long => _ = Net.write(socket, "ERR long: a line is at most {max_line_size} bytes\n")
    :draining | :stopped(_) | :closed | :aborted => {}
  }
}
