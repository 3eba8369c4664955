// road-desk --listen HOST:PORT --map FILE [--data DIR]
//
// A desk that grader operators call over TCP to report on the shire's roads.
import cli
import io
import net
import system
import tasks
import server/config
import server/listener
import server/saved_state
import ./desk
import ./map_file
import ./shire { Shire }
import ./state { database, Misfit }
import ./talk
import ./units

// The saved data only changes through these functions, so their claims cover every change.
claim never uses saved_state.Database.change except [talk.Call.respond]
claim never uses state.State.record except [desk.report]
claim never uses state.State.restore except [desk.undo]
claim never uses state.State.book except [desk.take_repair, desk.take_stretch]
claim never uses state.State.drop_job except [talk.Call.respond]
claim never uses desk.report except [talk.Call.respond]
claim never uses desk.undo except [talk.Call.respond]
claim never uses desk.take_repair except [talk.Call.respond]
claim never uses desk.take_stretch except [talk.Call.respond]

const max_map_size = 1 << 20

data Options is cli.Cli {
  listen: net.Address,  // where operators connect
  map: cli.File,        // the shire's roads and properties
  data: cli.File?,      // the folder that holds the reports and jobs (data by default)
}

// The exit code is 2 for a bad option or map, 3 if the data is in use, 4 if it's damaged, and 1 for
// any other failure.
fn main() {
  system.private_file_modes()  // so that this machine's other users can't read what it saves
  options = cli.read<Options>("road-desk")
  map = read_map(options.map.path())
  folder: Path = options.data?.path() else "data"
  with saved_state.Store = database.open_in(folder) {
    if database.state().misfit(map) is some(misfit) { fail config.exit_error(2, complaint(misfit)) }
    database.upkeep().run(() => serve(options.listen, map))
  }
}

fn read_map(path: Path) -> Shire {
  text = io.read_text(path, max_map_size) catch e {
    if e.reason is :not_utf8 | :too_large { fail config.exit_error(2, "the map is wrong: {e}") }
    fail e
  }

  map_file.parse(text) catch e { fail config.exit_error(2, "the map is wrong: {e.problem}") }
}

fn complaint(misfit: Misfit) -> LogLine {
  rule: LogLine =
    "{misfit.road} has damage on record, so the map has to keep its name, ends and length"
  landmark = misfit.landmark else return rule
  "{rule}, and {landmark.name} at km {units.km(landmark.at)}"
}

fn serve(address: net.Address, map: Shire) {
  has_listened = listener.serve(
    address.host,
    address.port,
    talk.options,
    port => Console.line("listening on {address.line_with_port(port)}"),
    connection => talk.handle_connection(edit connection, map),
    talk.send_goodbye,
  )
  if not has_listened { tasks.quit(1) }
}
