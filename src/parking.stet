// Parking a job, and recording its customer's replies. Either can wake that job, and no other.
part of shop

pub fn Shop.park(
  edit self,
  ticket: Ticket,
  technician: Technician,
  condition: Condition,
  times: Times,
) {
  claim if succeeds { @may_follow(old self, times.now) }
  claim if succeeds { @spares_the_rest(old self, ticket, times, new_reply: none) }
  claim never fails :duplicate | :conflict

  // Only its own technician can park a job.
  claim if succeeds { (old @jobs).row(ticket)?.technician() == technician }

  // The replies that the job already has count, however recently they came. If they and the free
  // parts meet the condition then it wakes at once, and otherwise it keeps them.
  claim if succeeds {
    (old @jobs).row(ticket) is some(earlier)
      and @jobs.row(ticket) is some(job)
      and job.description == earlier.description
      and if condition.choice(earlier.replies, part => (old @shelf).free(part)) is some(way) {
        job.status == :woken(Hold { technician, until: times.keep_ends })
          and job.has_used_up_replies(earlier, condition)
          and every part: Part {
            @shelf.count_reserved(ticket, part)
              == (old @shelf).count_reserved(ticket, part) + (way.parts.get(part) else 0)
          }
      } else {
        identical(job.status, :parked(technician, condition))
          and identical(job.replies, earlier.replies)
      }
  }

  var job = @job(ticket)
  job.park(technician, condition, times.now)
  if @shelf.reserved_for(ticket).size >= max_kinds_of_part { fail Rejection.too_many_parts }
  @jobs.put(ticket, job)

  // What it's waiting for may be here already.
  spec partway = self
  _has_woken = @wake(ticket, times)
  proof waking_one_is_enough(old self, partway, self, ticket, _has_woken, times)
}

pub fn Shop.record_reply(edit self, ticket: Ticket, reply: Reply, times: Times) -> List<Ticket> {
  claim if succeeds { @may_follow(old self, times.now) }
  claim if succeeds { @spares_the_rest(old self, ticket, times, new_reply: reply) }
  claim never fails :conflict

  // A new reply to an open job is accepted whatever the job's status, up to the limit.
  claim succeeds
    == ((old @jobs).row(ticket) is some(job)
      and job.status is not (:done | :canceled)
      and not job.replies.has(reply)
      and not job.used_replies.has(reply)
      and job.replies.size + job.used_replies.size < 100)

  claim if succeeds {
    @jobs.row(ticket) is some(job)
      and (job.replies.has(reply) or (job.status is :woken(_) and job.used_replies.has(reply)))
  }

  claim if succeeds { @has_taken_reply(old self, ticket, reply, times) }
  claim (fails :duplicate)
    == ((old @jobs).row(ticket) is some(job)
      and job.is_open()
      and (old self).has_heard(ticket, reply))

  var job = @job(ticket)
  job.record_reply(reply)
  @jobs.put(ticket, job)

  spec partway = self
  prove @is_safe_step(old self, times.now)
  has_woken = @wake(ticket, times)
  proof waking_one_is_enough(old self, partway, self, ticket, has_woken, times)
  if has_woken { [ticket] } else { [] }
}
