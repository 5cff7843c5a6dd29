// composer --listen HOST:PORT --config FILE
//
// A console for writing coastal forecasts. FORECASTERS has their name:token pairs, and DATA names
// the folder that the data is saved in.
import cli
import net
import settings
import system
import tasks
import server/config { Tokens }
import server/listener
import server/saved_state
import ./office { Config, Office }
import ./state { database }
import ./talk

data Options is cli.Cli {
  listen: net.Address,  // where forecasters connect
  config: cli.File,     // the coast and the thresholds, in JSON
}

fn main() {
  system.private_file_modes()  // so that this machine's other users can't read what it saves
  options = cli.read<Options>("composer")
  office = Office(settings.json_file<Config>(options.config.path()))
  tokens = config.tokens_from_env("FORECASTERS")
  with saved_state.Store = database.open() {
    database.upkeep().run(() => serve(options.listen, office, tokens))
  }
}

fn serve(address: net.Address, office: Office, tokens: Tokens) {
  has_listened = listener.serve(
    address.host,
    address.port,
    talk.options,
    port => Console.line("listening on {address.line_with_port(port)}"),
    connection => talk.handle_connection(edit connection, office, tokens),
    talk.send_goodbye,
  )
  if not has_listened { tasks.quit(1) }
}
