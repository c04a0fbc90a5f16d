// Who may use the relay. A party is a scanner or an engineer, and is known by its token.
import net
import server/auth_throttle
import server/config

const max_scanners = 256
const max_name_size = 128

// The name of a party or of a transfer. It's one word, which is safe to log or to send on.
pub type Name = Text where 1 <= it.size <= max_name_size and it.bytes.all(byte => byte is '!'..='~')

// A scanner's position in the list of scanners.
pub type Scanner = u8

pub data Roster { scanners: List<Text>, engineers: List<Text> } where scanners.size <= max_scanners

pub fn Roster.scanner(self, name: Str) -> Scanner? { Scanner(try @scanners.find(name)) }

// Returns the scanner of the two, or none unless one is a scanner and the other is an engineer.
pub fn Roster.scanner_between(self, first: Str, second: Str) -> Scanner? {
  if @engineers.has(first) { return @scanner(second) }
  if @engineers.has(second) { @scanner(first) } else { none }
}

const example = Roster { scanners: ["ct", "mri"], engineers: ["ann", "bo"] }

expect example.scanner_between("mri", "ann") == 1 and example.scanner_between("bo", "ct") == 0
expect example.scanner_between("ct", "mri") is none and example.scanner_between("ann", "bo") is none
expect example.scanner_between("ct", "stranger") is none

pub type Directory {
  pub readonly roster: Roster,
  scanner_tokens: config.Tokens,
  engineer_tokens: config.Tokens,
}

pub fn from_settings() -> Directory {
  scanner_tokens = config.tokens_from_env("SCANNERS")
  engineer_tokens = config.tokens_from_env("ENGINEERS")
  scanners = scanner_tokens.names()
  engineers = engineer_tokens.names()
  if scanners.size > max_scanners {
    fail config.exit_error(2, "SCANNERS has more than {max_scanners} names")
  }

  if scanner_tokens.overlaps(engineer_tokens) or scanners.any(name => engineers.has(name)) {
    fail config.exit_error(2, "SCANNERS and ENGINEERS can't share a name or a token")
  }

  if (scanners + engineers).any(name => Name.of(name) is none) {
    fail config.exit_error(2, "a name has to be one ASCII word of up to {max_name_size} bytes")
  }

  Directory { roster: Roster { scanners, engineers }, scanner_tokens, engineer_tokens }
}

// Returns the name of the token's owner.
pub fn Directory.sign_in(self, socket: net.Conn, token: Str) -> auth_throttle.Outcome<Text> {
  as_scanner = auth_throttle.verify_token_text(socket, token, @scanner_tokens)
  if as_scanner is :valid(_) { return as_scanner }
  auth_throttle.verify_token_text(socket, token, @engineer_tokens)
}
