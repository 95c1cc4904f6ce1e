// Which record's form is open. A new record gets its id as its form opens, so sending that form
// twice can't add two.
import ../rules/register { Id }

// `at` is the section from which the form was opened, which a new record starts out attached to.
pub type Subject =
  | section(id: Id, at: Id?)
  | barrier(id: Id, at: Id?)
  | setting(id: Id, at: Id?)
  | setup(Id)
  | setup_copy(id: Id, original: Id)
  | game

pub var subject: Subject? = none

pub fn open(wanted: Subject) { @subject = wanted }

pub fn duplicate(setup: Id) { open(:setup_copy(new_id(), setup)) }

pub fn close() { @subject = none }

// Ids are random, so that two tabs don't hand out the same one.
pub fn new_id() -> Id { Random.below(1 << 50) }
