// Handles one connection. A change gets its reply only once it's on disk, and a query sees only
// what's on disk.
import cores
import error
import net
import tasks
import server/listener
import server/rules
import ./commands
import ./job { Times }
import ./names { Technician }
import ./protocol { Command, Query }
import ./queries
import ./rejection { Rejection }
import ./shop { database }

const max_line_size = 4_096

// This limits ADVISE and SHOPPING. The costliest shop in slow/costly_advice.py takes about 25 s.
const slow_query_timeout = 1m

// Holds end by the date, which can be changed during a wait, so a long wait is made in pieces.
const longest_wait = 1m

// A terminal is silent while its technician works. Nothing belongs to a connection, so an idle one
// can be dropped to make room for another.
pub const options: listener.Options = listener.Options {
  idle_timeout: 12h,
  evict_when_full: :any_idle,
  request_read_timeout: 30s,
  shutdown_timeout: 4s,
  files_per_connection: 0,
}

// How long a job is held for its technician, once they've taken it and once it has woken.
pub data Periods { lease: Duration, keep: Duration }

pub fn Periods.from(self, now: Moment) -> Times {
  Times { now, lease_ends: now + @lease, keep_ends: now + @keep }
}

pub fn handle_connection(edit connection: listener.Connection, periods: Periods) {
  var sender: Technician? = none
  loop {
    connection.mark_idle()  // A shutdown doesn't wait for a connection that is between requests.
    line = connection.read_line(max_line_size)
    if line.trim().is_empty() { continue }

    reply = respond(edit connection, line, edit sender, periods) catch e {
      match e {
        listener.EndReason(reason) => fail reason
        Rejection(reason) => {
          // The client may be speaking another protocol, so its later lines mustn't be run.
          if reason is :unknown_command { return connection.send("{reason.reply()}\n") }
          reason.reply()
        }
        error.Error(failure) => {
          Log.line("can't save a change: {failure}")
          if failure.had_no_effect() {
            "ERR not_saved nothing was changed, so try again later"
          } else {
            "ERR unsure the change may or may not have been saved"
          }
        }
      }
    }

    connection.send("{reply}\n")
  }
}

fn respond(
  edit connection: listener.Connection,
  line: [u8],
  edit sender: Technician?,
  periods: Periods,
) -> Text {
  match protocol.parse(line, sender) {
    :hello(technician) => {
      sender = technician
      "OK"
    }
    :wait(technician) => wait_for_job(edit connection, technician, periods)
    :query(query) => answer(edit connection, query)
    :command(command) => change(command, periods)
  }
}

// Advice or a shopping list for a full shop can take seconds, so it waits for a helper thread while
// other clients are served. The other queries read one page at most, and mustn't wait in that line.
fn answer(edit connection: listener.Connection, query: Query) -> Text {
  if query is not (:advise(_) | :shopping(_)) { return queries.run(database.state(), query) }

  connection.flush()  // Nor must the replies to this client's earlier requests.
  shop = database.state()
  tasks.limit_waits(slow_query_timeout, () => cores.compute(() => queries.run(shop, query)))
    else fail Rejection.busy
}

fn change(command: Command, periods: Periods) -> Text {
  database.change(rules.no_caller(), (shop, tx) => {
    commands.run(edit shop, command, periods.from(tx.now))
  })
}

// Takes a job as soon as there is one. Any input from the client ends the wait, with no job.
fn wait_for_job(
  edit connection: listener.Connection,
  technician: Technician,
  periods: Periods,
) -> Text {
  no_job = queries.listing([])
  loop {
    // Another technician may have been woken for the same job, and got it first.
    reply = change(:take_job(technician, none), periods)
    if reply != no_job { return reply }
    if wait_for_news(edit connection, technician) is :input { return no_job }
  }
}

// Waits until there may be a job for the technician.
fn wait_for_news(
  edit connection: listener.Connection,
  technician: Technician,
) -> listener.InputWaitResult {
  now = Clock.now()
  hold_end = database.state().first_hold_end()
  news = database.watch(shop => {
    shop.next_for(technician, now) is not none or shop.first_hold_end() != hold_end
  })

  timeout = if hold_end is some(end) { min(end - now, longest_wait) } else { longest_wait }
  connection.mark_idle()
  connection.wait_for_input_or(news.key, timeout, () => news.is_due())
}

// The listener calls this whenever a connection ends, unless handle_connection returned normally.
pub fn send_goodbye(socket: net.Conn, reason: listener.EndReason) {
  match reason {
    :full => _ = Net.write(socket, "ERR busy the server has too many connections\n")
    :too_long => _ = Net.write(socket, "ERR too_long a line has at most {max_line_size} bytes\n")
    :draining | :idle | :stopped(_) | :closed | :aborted => {}
  }
}
