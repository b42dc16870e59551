// parts-queue --listen HOST:PORT [--data DIR] [--lease TIME] [--keep TIME]
//
// A repair shop's queue of jobs, with a line-based protocol. README.md lists the commands.
import cli
import net
import system
import tasks
import server/listener
import server/saved_state
import ./job
import ./shelf
import ./shop { database }
import ./talk

// `Shop.wake` is proved to test the whole condition and reserve just its parts, so no command may
// wake a job or reserve a part in any other way.
claim never uses job.Job.wake except [shop.Shop.wake]
claim never uses shelf.Shelf.reserve except [shop.Shop.wake]

data Options is cli.Cli {
  listen: net.Address,   // where terminals connect
  data: cli.File?,       // the folder that holds the shop's data (data by default)
  lease: Duration = 4h,  // how long a job that was taken is held for its technician
  keep: Duration = 15m,  // how long a job that has woken is kept for its technician
}
  where 1s <= lease <= 8760h, "--lease has to be from a second to a year",
    0s <= keep <= 8760h, "--keep can't be over a year"

// One delivery may wake every job, and can't be saved in pieces. The shop's own limits keep that
// change to about 100 MB, which is more than the store allows by default.
const store_options = saved_state.Options { max_change_bytes: system.no_limit }

// The exit code is 2 for a bad option, 3 if the data is in use, 4 if it's damaged, and 1 for any
// other failure.
fn main() {
  system.private_file_modes()  // so that this machine's other users can't read what it saves
  options = cli.read<Options>("parts-queue")
  folder: Path = options.data?.path() else "data"
  with saved_state.Store = database.open_in(folder, store_options) {
    database.upkeep()
      .run(() => listen(options.listen, talk.Periods { lease: options.lease, keep: options.keep }))
  }
}

fn listen(address: net.Address, periods: talk.Periods) {
  has_listened = listener.serve(
    address.host,
    address.port,
    talk.options,
    port => Console.line("listening on {address.line_with_port(port)}"),
    connection => talk.handle_connection(edit connection, periods),
    talk.send_goodbye,
  )
  if not has_listened { tasks.quit(1) }
}
