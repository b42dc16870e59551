// One repair job, and the steps that it may take. Other modules can't write its fields.
import server/store
import ./condition { Condition, Way }
import ./names { Description, Part, Reply, Technician }
import ./parts { Parts }
import ./rejection { Rejection }

const max_replies = 100

// Nobody else may take the job until this time. After it, the job is still its technician's until
// someone else does.
pub data Hold { technician: Technician, until: Moment }

pub type Status =
  | ready        // Anyone may take it.
  | taken(Hold)  // It's on a technician's bench.
  | parked(technician: Technician, condition: Condition)
  | woken(Hold)  // Its condition has been met, and its parts are reserved.
  | done
  | canceled

// A status without its details, as clients name it.
pub type Stage = ready | taken | parked | woken | done | canceled

// The time of a change, and when a hold that begins then would end.
pub data Times { now: Moment, lease_ends: Moment, keep_ends: Moment }

pub type Job {
  pub readonly number: Int,  // Jobs are numbered as they arrive, and the oldest is served first.
  pub readonly description: Description,
  pub readonly status: Status = :ready,
  pub readonly since: Moment,  // When its status or its technician last changed.

  // A reply counts from when it arrives, whatever the job's status, until the job wakes from a
  // condition that names it. It's then used up, even if the job woke in another way, so that an
  // approval of one quote isn't taken for an approval of the next.
  pub readonly replies: Set<Reply> = Set(),
  pub readonly used_replies: Set<Reply> = Set(),
}
  // Whatever else happens to a job, it keeps its replies until it wakes.
  claim every method except [wake] {
    every reply in old @replies { @replies.has(reply) }
  }

  // A parked job can only leave that status by waking, or by being canceled. `move_to` is private,
  // and the methods that call it are covered.
  claim every method except [wake, move_to] {
    if old @status is :parked(_, _) { @status is :parked(_, _) | :canceled }
  }

  // Nothing but `wake` makes a job woken.
  claim every method except [wake, move_to] {
    if @status is :woken(_) { @status == old @status }
  }

pub Job is store.Row

pub fn Job.new(number: Int, description: Description, now: Moment) -> Job {
  Job { number, description, since: now }
}

pub fn Job.stage(self) -> Stage {
  match @status {
    :ready => :ready
    :taken(_) => :taken
    :parked(_, _) => :parked
    :woken(_) => :woken
    :done => :done
    :canceled => :canceled
  }
}

pub fn Job.is_open(self) -> Bool { not (@status is :done | :canceled) }

pub fn Job.hold(self) -> Hold? {
  match @status {
    :taken(hold) | :woken(hold) => hold
    :ready | :parked(_, _) | :done | :canceled => none
  }
}

pub fn Job.technician(self) -> Technician? {
  if @status is :parked(technician, _) { technician } else { @hold()?.technician }
}

pub spec fn Job.wants(self, part: Part) -> Bool {
  @status is :parked(_, condition) and any way in condition.ways { way.parts.has(part) }
}

// Whether it's parked, and no parts could wake it until its customer replies.
pub fn Job.is_unanswered(self) -> Bool {
  @status is :parked(_, condition) and not condition.ways.any(way => way.is_answered(@replies))
}

pub fn Job.is_taken_by(self, technician: Technician) -> Bool {
  @status is :taken(hold) and hold.technician == technician
}

pub fn Job.is_leased_to_another(self, sender: Technician?, now: Moment) -> Bool {
  @status is :taken(hold) and now < hold.until and sender != hold.technician
}

pub fn Job.check_open(self) {
  if not @is_open() { fail Rejection.closed }
}

fn Job.check_taken_by(self, technician: Technician) {
  @check_open()
  if not @is_taken_by(technician) { fail Rejection.not_yours }
}

pub fn Job.check_taken_or_parked_by(self, technician: Technician) {
  has_parked_it = @status is :parked(owner, _) and owner == technician
  if not has_parked_it { @check_taken_by(technician) }
}

fn Job.move_to(edit self, take status: Status, now: Moment) {
  @status = status
  @since = now
}

// Giving a technician the job that they already have renews their lease.
pub fn Job.give_to(edit self, technician: Technician, times: Times) {
  // A job is refused only if it's closed, parked or still held for someone else.
  claim succeeds == match old @status {
    :ready => true
    :taken(hold) | :woken(hold) => hold.technician == technician or hold.until <= times.now
    :parked(_, _) | :done | :canceled => false
  }

  claim if succeeds {
    @status == :taken(Hold { technician, until: times.lease_ends })
  }

  @check_open()
  if @status is :parked(_, _) { fail Rejection.parked }
  if @hold() is some(hold) and hold.technician != technician and times.now < hold.until {
    fail Rejection.held
  }

  since = if @is_taken_by(technician) { @since } else { times.now }
  @move_to(:taken(Hold { technician, until: times.lease_ends }), since)
}

pub fn Job.release(edit self, technician: Technician, now: Moment) {
  @check_taken_by(technician)
  @move_to(:ready, now)
}

// A technician may also change the condition of a job that they've parked, as when a part turns out
// to be unobtainable.
pub fn Job.park(edit self, technician: Technician, take condition: Condition, now: Moment) {
  @check_taken_or_parked_by(technician)
  if condition.ways.any(way => way.replies.has_any(@used_replies)) { fail Rejection.reply_used }
  @move_to(:parked(technician, condition), now)
}

pub fn Job.record_reply(edit self, reply: Reply) {
  claim if succeeds {
    every it: Reply { @replies.has(it) == (it == reply or (old @replies).has(it)) }
  }

  @check_open()
  if @replies.has(reply) or @used_replies.has(reply) { fail Rejection.duplicate }
  if @replies.size + @used_replies.size >= max_replies { fail Rejection.too_many_replies }
  @replies.add(reply)
}

// The way in which the job should wake now, if it should.
pub spec fn Job.choice(self, free: pure fn(Part) -> Int) -> Way? {
  if @status is :parked(_, condition) { condition.choice(@replies, free) } else { none }
}

// Whether this is the parked job `was`, woken in that way and kept for the technician who parked
// it.
pub spec fn Job.has_woken(self, was: Job, way: Way, times: Times) -> Bool {
  was.status is :parked(technician, condition)
    and @status == :woken(Hold { technician, until: times.keep_ends })
    and @number == was.number
    and @description == was.description
    and (every reply in way.replies { was.replies.has(reply) })
    and @has_used_up_replies(was, condition)
}

// Whether it has used up just those of `was`'s replies that the condition names.
pub spec fn Job.has_used_up_replies(self, was: Job, condition: Condition) -> Bool {
  every reply: Reply {
    is_used_up = was.replies.has(reply) and condition.names(reply)
    @replies.has(reply) == (was.replies.has(reply) and not is_used_up)
      and @used_replies.has(reply) == (was.used_replies.has(reply) or is_used_up)
  }
}

// Wakes the job if it's parked and its condition is met, and returns the parts that it takes.
pub fn Job.wake(edit self, free: pure fn(Part) -> Int, times: Times) -> Parts? {
  claim (result is not none)
    == (old @status is :parked(_, condition)
      and any way in condition.ways { way.is_covered(old @replies, free) })
  claim if result is none { identical(self, old self) }

  // It takes just the parts of the first way that's met, uses up the replies that any of the ways
  // names, and is kept for the technician who parked it.
  claim if (old self).choice(free) is some(way) {
    result is some(parts) and identical(parts, way.parts) and @has_woken(old self, way, times)
  }

  :parked(technician, condition) = @status else return none
  way = copy try condition.first_met(@replies, free)
  used = condition.named_among(@replies)
  @replies = @replies.difference(used)
  @used_replies.add_all(used)
  @move_to(:woken(Hold { technician, until: times.keep_ends }), times.now)
  way.parts
}

pub fn Job.complete(edit self, technician: Technician, now: Moment) {
  @check_taken_by(technician)
  @move_to(:done, now)
}

pub fn Job.cancel(edit self, now: Moment) {
  @check_open()
  @move_to(:canceled, now)
}
