// Words what clients are told about the shop.
import ./names { Ticket }
import ./shop { Shop }

pub fn listing(lines: [Text]) -> Text {
  var reply = "OK {lines.size}"
  for line in lines { reply.add("\n{line}") }
  reply
}

// A job's line leaves out the fields that are empty. Only its description can have spaces.
pub fn describe(shop: Shop, ticket: Ticket) -> Text {
  job = shop.job(ticket)
  var line = "{ticket} {job.status.name()} since={Moment.from_seconds(job.since.seconds())}"
  if job.technician() is some(technician) { line.add(" technician={technician}") }
  "{line} -- {job.description}"
}
