// Runs requests on a Shop as talk.stet does, but with no network or disk.
import server/saved_state
import ./commands
import ./protocol
import ./queries
import ./shop { Shop }
import ./talk { Periods }

pub const lease = 4h
pub const keep = 15m

pub data TestShop { shop: Shop = Shop(), now: Moment = Moment.epoch() }

// Returns the reply, or for a rejection just "ERR" and its name. The time is left out of a job's
// line. "desk" has sent no HELLO.
pub fn TestShop.send(edit self, technician: Str, line: Str) -> Text {
  reply = @respond(technician, line) catch reason { return "ERR {reason.name}" }
  without_times(reply)
}

// Sends each line, and expects it to be accepted.
pub fn TestShop.send_all(edit self, technician: Str, lines: [Str]) {
  for line in lines { expect @send(technician, line).starts_with("OK") }
}

// Adds a job, and has the technician take it and park it.
pub fn TestShop.park_new(edit self, technician: Str, ticket: Str, condition: Str) {
  @send_all(technician, ["ADD {ticket} phone", "TAKE {ticket}", "PARK {ticket} {condition}"])
}

// Leaves job "a" on ann's bench, holding those parts, which have to be in stock.
pub fn TestShop.start_with(edit self, parts: Str) {
  @park_new("ann", "a", parts)
  @send_all("ann", ["TAKE a"])
}

pub fn without_times(reply: Str) -> Text {
  reply.split(' ').filter(word => not word.starts_with("since=")).join(" ")
}

fn TestShop.respond(edit self, technician: Str, line: Str) -> Text {
  match protocol.parse(line, if technician == "desk" { none } else { some(technician) }) {
    :hello(_) | :wait(_) => panic("that belongs to a connection")
    :query(query) => queries.run(@shop, query)
    :command(command) => {
      var draft = copy @shop, tx = saved_state.fake_tx("", @now)
      reply = commands.run(edit draft, command, Periods { lease, keep }.from(@now))
      saved_state.run_rules(@shop, draft, edit tx)
      expect tx.broken_rule is none
      @shop = draft
      reply
    }
  }
}
