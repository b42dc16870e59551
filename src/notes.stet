// The notes under which parts arrive or leave: DELIVER, RECEIVE, WITHDRAW and SCRAP. A reference is
// accepted only once. If it's sent again, that's a duplicate when the note is the same, and a
// conflict when it isn't.
//
// The first version didn't save what its notes held. So any delivery or withdrawal under one of
// those references is taken for a duplicate.
part of shelf

pub type Movement =
  | delivery(Parts)
  | withdrawal(Parts)
  | receipt(order: OrderName, parts: Parts)
  | write_off(ticket: Ticket, parts: Parts)

// Parts that arrive, against an order or not.
pub fn Movement.arrival(order: OrderName?, parts: Parts) -> Movement {
  if order is some(name) { :receipt(name, parts) } else { :delivery(parts) }
}

// The first version had no receipts or write-offs, so those can't be repeats of its notes.
fn Movement.was_in_first_version(self) -> Bool { self is :delivery(_) | :withdrawal(_) }

// When a note was recorded, and what it held. That's unknown for a note from the first version of
// the saved data, which had only the time.
data Entry { recorded: Moment, movement: Movement? }

Entry is store.Row {
  version = 2
  fn upgrade(take recorded: Moment) -> Entry { Entry { recorded, movement: none } }
}

// The shop calls this before it does anything else for a note. That way a repeat is called one,
// whatever has since happened to its parts, its order or its job.
pub fn Shelf.record_note(edit self, note: Note, movement: Movement, now: Moment) {
  claim if succeeds { @adds_note(old self, note, movement) }
  claim succeeds == not (old self).has_note(note)
  claim (fails :duplicate) == (old self).is_repeat(note, movement)
  claim (fails :conflict) == (old self).is_conflict(note, movement)

  if @notes.get(note) is some(entry) {
    if entry.movement is some(first) and first != movement { fail Rejection.conflict }
    if entry.movement is none and not movement.was_in_first_version() { fail Rejection.conflict }
    fail Rejection.duplicate
  }

  @notes.insert(note, Entry { recorded: now, movement })
}

// ## The rules for repeats, for claims to compare the code with

pub spec fn Shelf.has_note(self, note: Note) -> Bool { @notes.row(note) is not none }

pub spec fn Shelf.keeps_notes(self, was: Shelf) -> Bool { identical(@notes, was.notes) }

pub spec fn Shelf.adds_note(self, was: Shelf, note: Note, movement: Movement) -> Bool {
  not was.has_note(note)
    and identical(@notes.row(note)?.movement, some(movement))
    and @notes.differs_only_at(was.notes, note)
}

// Whether they're the same command, with the same order or ticket, and the same total of each part.
spec fn Movement.is_same_as(self, other: Movement) -> Bool {
  match (self, other) {
    (:delivery(these), :delivery(those))
      | (:withdrawal(these), :withdrawal(those)) => every part: Part {
        these.get(part) == those.get(part)
      }
    (:receipt(one, these), :receipt(another, those)) => one == another
      and every part: Part { these.get(part) == those.get(part) }
    (:write_off(one, these), :write_off(another, those)) => one == another
      and every part: Part { these.get(part) == those.get(part) }
    else => false
  }
}

// Whether the note is known to have held something else. The first version had no receipts or
// write-offs.
pub spec fn Shelf.is_conflict(self, note: Note, movement: Movement) -> Bool {
  entry = @notes.row(note) else return false
  if entry.movement is some(first) {
    not first.is_same_as(movement)
  } else {
    movement is :receipt(_, _) | :write_off(_, _)
  }
}

// Whether the note held just this, or is too old for us to tell.
pub spec fn Shelf.is_repeat(self, note: Note, movement: Movement) -> Bool {
  entry = @notes.row(note) else return false
  if entry.movement is some(first) {
    first.is_same_as(movement)
  } else {
    movement is not (:receipt(_, _) | :write_off(_, _))
  }
}
