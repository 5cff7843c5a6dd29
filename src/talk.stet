// Handles one connection. A reply is any number of indented lines, and then one that begins with
// OK or ERR.
import error
import net
import server/listener
import ./config { Config }
import ./console { Session }
import ./refusal { Refusal }

const max_line_size = 1024

pub const options = listener.Options { shutdown_timeout: 4s }

pub fn handle_connection(edit connection: listener.Connection, config: Config) {
  var session = Session {}
  loop {
    connection.mark_idle()  // A shutdown doesn't wait for a connection that is between requests.
    line = connection.read_line(max_line_size).utf8_lossy()
    if not line.is_blank() { connection.send(respond(edit session, line, config)) }
  }
}

fn respond(edit session: Session, line: Str, config: Config) -> Text {
  reply = session.run(line, config) catch e {
    match e {
      Refusal(refusal) => return "ERR {refusal.reply()}\n"
      error.Error(failure) => {
        Log.line("can't save a change: {failure}")
        if failure.had_no_effect() { return "ERR unsaved: nothing was saved, so try again\n" }
        return "ERR unsure: it may have been saved, so look before you try again\n"
      }
    }
  }

  var text = ""
  for body_line in reply.body.lines() { text.add("  {body_line}\n") }
  text + "OK {reply.status}\n"
}

pub fn send_goodbye(socket: net.Conn, reason: listener.EndReason) {
  match reason {
    :full => _ = Net.write(socket, "ERR full: the server has no room\n")
    :idle => _ = Net.write(socket, "ERR idle: nothing was sent for too long\n")
    :too_long => _ = Net.write(socket, "ERR long: a line is at most {max_line_size} bytes\n")
    :draining | :stopped(_) | :closed | :aborted => {}
  }
}
