// bends --controllers HOST:PORT --engineers HOST:PORT [--data FOLDER]
//
// Collects a plant's signals, and keeps only the points that are needed to redraw them. README.md
// describes the protocol.
import cli
import net
import system
import tasks
import server/listener
import server/saved_state
import server/saved_state_disk
import ./intake
import ./older_data
import ./state { database }
import ./talk

data Options is cli.Cli {
  controllers: net.Address,  // where controllers send samples, over UDP
  engineers: net.Address,    // where engineers connect, over TCP
  data: cli.File?,           // the folder that holds the signals (data by default)
}

fn serve(options: Options) {
  socket = net.listen_udp(options.controllers.host, options.controllers.port)
  has_listened = listener.serve(
    options.engineers.host,
    options.engineers.port,
    talk.options,
    port => Console.line("listening on {options.engineers.line_with_port(port)}"),
    connection => talk.handle_connection(edit connection),
    talk.send_goodbye,
    background: () => intake.serve(socket),
  )
  if not has_listened { tasks.quit(1) }
}

fn main() {
  system.private_file_modes()  // so that this machine's other users can't read what it saves
  options = cli.read<Options>("bends")
  folder: Path = options.data?.path() else "data"
  with saved_state.Store = saved_state_disk.open_in(database, folder) {
    database.upkeep().run(() => {
      older_data.upgrade()
      serve(options)
    })
  }
}
