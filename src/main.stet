// composer --listen HOST:PORT --config FILE
//
// A console for writing coastal forecasts. It saves its data in the folder that DATA names.
import cli
import net
import settings
import system
import tasks
import server/listener
import server/saved_state
import ./config { Config }
import ./state { database }
import ./talk

data Options is cli.Cli {
  listen: net.Address,  // where forecasters connect
  config: cli.File,     // the coast and the thresholds, in JSON
}

fn main() {
  system.private_file_modes()  // so that this machine's other users can't read what it saves
  options = cli.read<Options>("composer")
  config = settings.json_file<Config>(options.config.path())
  with saved_state.Store = database.open() {
    database.upkeep().run(() => serve(options.listen, config))
  }
}

fn serve(address: net.Address, config: Config) {
  has_listened = listener.serve(
    address.host,
    address.port,
    talk.options,
    port => Console.line("listening on {address.line_with_port(port)}"),
    connection => talk.handle_connection(edit connection, config),
    talk.send_goodbye,
  )
  if not has_listened { tasks.quit(1) }
}
