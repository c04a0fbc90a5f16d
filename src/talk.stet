// Handles one connection.
import net
import server/listener
import ./parties { Directory }

const max_line_size = 1_024

pub const options: listener.Options = listener.Options {
  files_per_connection: 0,
  request_read_timeout: 30s,
  shutdown_timeout: 4s,
}

pub fn handle_connection(edit connection: listener.Connection, directory: Directory) {
  greeting = read_line(edit connection)
  token = greeting.strip_prefix("HELLO ") else return connection.send("ERR syntax\n")
  match directory.sign_in(connection.socket, token) {
    :valid(party) => connection.send("OK {party}\n")
    :invalid => connection.send("ERR token\n")
    :try_later => connection.send("ERR busy\n")
  }
}

fn read_line(edit connection: listener.Connection) -> Text {
  connection.mark_idle()  // A shutdown doesn't wait for a connection that is between requests.
  connection.read_line(max_line_size).utf8_lossy()
}

// The listener calls this whenever a connection ends, unless handle_connection returned normally.
pub fn send_goodbye(socket: net.Conn, reason: listener.EndReason) {
  match reason {
    :full => _ = Net.write(socket, "ERR busy\n")
    :too_long => _ = Net.write(socket, "ERR syntax\n")
    :draining | :idle | :stopped(_) | :closed | :aborted => {}
  }
}
