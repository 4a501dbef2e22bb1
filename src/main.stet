// cuelights --listen HOST:PORT --sheets FOLDER
//
// A broker that carries a stage manager's standby and go signals to the departments in each cue.
// CUE_TOKENS says who may join, as in "tempest/manager:TOKEN,tempest/lights:TOKEN".
import cli
import io
import net
import tasks
import server/config
import server/listener
import ./broker { Shared }
import ./commands
import ./sheet { Sheet, Word }
import ./show { Show }
import ./talk

// Nothing gets around the check of a client's token, or of its role.
claim never uses broker.Broker.join except [talk.handle_connection]
claim never uses broker.Broker.run except [talk.handle_connection]
claim never uses Show.join except [broker.Broker.join]
claim never uses commands.run except [broker.Broker.run]
claim never uses Show.stand_by except [commands.run]
claim never uses Show.go except [commands.run, Show.end_countdown]
claim never uses Show.cancel except [commands.run]
claim never uses Show.jump except [commands.run]
claim never uses Show.pause except [commands.run]
claim never uses Show.resume except [commands.run]
claim never uses Show.mark_ready except [commands.run]
claim never uses Show.withdraw_ready except [commands.run]

// Nor does anything else keep a client from falling silent.
claim never uses Show.set_heartbeat except [commands.run]
claim never uses Show.hear_from except [broker.handle_line]
claim never uses broker.handle_line except [talk.handle_connection]

// A cue is only tried if no shutdown had begun, since some of its departments may have left.
claim before Show.go(_, _, _) inside broker.handle_line, broker.run_countdowns {
  last listener.is_stopping returned false
}

data Options is cli.Cli {
  listen: net.Address,  // where clients connect
  sheets: cli.File,     // a folder with a cue sheet, NAME.json, for each production
}

// Returns the sheets by production.
fn load_sheets(folder: Path) -> Map<Word, Sheet> {
  var sheets = Map<Word, Sheet>()
  for file in io.list_names(folder) {
    if file.starts_with(".") { continue }  // Editors keep their own files beside a sheet.
    name = file.strip_suffix(".json") else continue
    production =
      Word.of(name) else fail config.exit_error(2, "{file}: a production's name has to be one word")

    source = io.read("{folder}/{file}")
    sheets[production] = sheet.parse(source) catch e {
      fail config.exit_error(2, "{file}: {e.problem}")
    }

    // CUE_TOKENS ends a name at its first colon, so a token for "fly:left" would be one for "fly".
    if production.has(':') or sheets[production].departments.any((role, _) => role.has(':')) {
      fail config.exit_error(2, "{file}: a production's or a department's name can't have a colon")
    }
  }

  if sheets.is_empty() { fail config.exit_error(2, "{folder} has no cue sheets") }
  sheets
}

// The exit code is 2 for a bad setting or cue sheet, and 1 for any other failure.
fn main() {
  options = cli.read<Options>("cuelights")
  sheets = load_sheets(options.sheets.path())
  tokens = config.tokens_from_env("CUE_TOKENS")
  with Shared = broker.new(sheets) {
    has_listened = listener.serve(
      options.listen.host,
      options.listen.port,
      talk.options,
      port => Console.line("listening on {options.listen.line_with_port(port)}"),
      connection => talk.handle_connection(edit connection, tokens),
      talk.send_goodbye,
      background: () => _ = tasks.map(sheets.keys(), production => broker.run_timers(production)),
    )
    if not has_listened { tasks.quit(1) }
  }
}
