// relay --listen HOST:PORT --sites FILE
//
// A relay for scarce emergency links, on which an urgent call slows or suspends lesser ones. The
// variable TOKENS holds a `site:token` pair for each site. README.md describes the protocol.
import cli
import net
import system
import tasks
import server/config
import server/listener
import ./sites
import ./talk

data Options is cli.Cli {
  listen: net.Address,  // where callers connect
  sites: cli.File,      // the JSON file that lists the sites
}

// The exit code is 2 for a bad setting, and 1 for any other failure.
fn main() {
  system.private_file_modes()  // so that this machine's other users can't read what it saves
  options = cli.read<Options>("relay")
  tokens = config.tokens_from_env("TOKENS")
  all_sites = sites.load(options.sites.path(), tokens)
  has_listened = listener.serve(
    options.listen.host,
    options.listen.port,
    talk.options,
    port => Console.line("listening on {options.listen.line_with_port(port)}"),
    connection => talk.handle_connection(edit connection, tokens, all_sites),
    talk.send_goodbye,
  )
  if not has_listened { tasks.quit(1) }
}
