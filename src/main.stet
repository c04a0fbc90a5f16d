// relay --listen HOST:PORT
//
// Relays maintenance transfers between scanners and engineers, and promises when each will finish.
// The settings SCANNERS and ENGINEERS list who may sign in. README.md has the protocol.
import cli
import net
import system
import tasks
import server/listener
import ./parties
import ./talk

data Options is cli.Cli {
  listen: net.Address,  // where scanners and engineers connect
}

// The exit code is 2 for a bad option or setting, and 1 for any other failure.
fn main() {
  system.private_file_modes()  // so that this machine's other users can't read what it saves
  Options { listen: address } = cli.read<Options>("relay")
  directory = parties.from_settings()
  has_listened = listener.serve(
    address.host,
    address.port,
    talk.options,
    port => Console.line("listening on {address.line_with_port(port)}"),
    connection => talk.handle_connection(edit connection, directory),
    talk.send_goodbye,
  )
  if not has_listened { tasks.quit(1) }
}
