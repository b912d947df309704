// relay --listen HOST:PORT --sites FILE [--data DIR]
//
// A relay for scarce emergency links, on which an urgent call slows or suspends lesser ones. The
// variable TOKENS holds a `site:token` pair for each site. README.md describes the protocol.
import cli
import net
import shared_state
import system
import tasks
import server/config
import server/listener
import server/saved_state
import server/saved_state_disk
import ./delivery
import ./exchange { Shared }
import ./history { database }
import ./recorder
import ./sites
import ./talk

data Options is cli.Cli {
  listen: net.Address,  // where callers connect
  sites: cli.File,      // the JSON file that lists the sites
  data: cli.File?,      // the folder that holds the history (data by default)
}

fn end_unanswered_calls() {
  while tasks.sleep(1s) is :woke {
    tasks.isolated(() => {
      shared_state.change(Shared, (state, tx) => state.end_unanswered(edit tx, Clock.monotonic()))
    }) catch why {
      Log.line("couldn't end the unanswered calls: {why}")
    }
  }
}

fn serve(address: net.Address, tokens: config.Tokens) {
  has_listened = listener.serve(
    address.host,
    address.port,
    talk.options,
    port => Console.line("listening on {address.line_with_port(port)}"),
    connection => talk.handle_connection(edit connection, tokens),
    talk.send_goodbye,
    background: () => {
      _ = tasks.all(end_unanswered_calls, delivery.drop_stalled_callers, recorder.run)
    },
  )
  if not has_listened { tasks.quit(1) }
  recorder.save_backlog()
}

// The exit code is 2 for a bad setting, 3 if the data is in use, 4 if it's damaged, and 1 for any
// other failure.
fn main() {
  system.private_file_modes()  // so that this machine's other users can't read what it saves
  options = cli.read<Options>("relay")
  tokens = config.tokens_from_env("TOKENS")
  all_sites = sites.load(options.sites.path(), tokens)
  folder: Path = options.data?.path() else "data"
  with saved_state.Store = saved_state_disk.open_in(database, folder) {
    with Shared = exchange.new(all_sites, database.state()) {
      database.upkeep().run(() => serve(options.listen, tokens))
    }
  }
}
