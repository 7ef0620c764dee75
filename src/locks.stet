// The locks that make writes take turns. Each lasts until its transaction ends. To *lock* something
// shuts out everyone else who locks or holds it, and to *hold* it only shuts out those who lock it.
// None of these reads its subject, so read that afterward.
//
// A request takes them in the order of these columns, so that two never wait for each other:
//
//                            account   assignment   exercise
//   Practice, or a reset     lock                   hold
//   An answer                lock      hold         hold
//   Setting an assignment                           hold
//   Closing an assignment              lock
//   A correction                                    lock
//
// The account comes first, so that closing and correcting don't wait for a student's requests that
// are only queued.
import server/db { Tx }
import server/http { SignedIn }
import server/row
import ./access

// Makes this person's other writes wait.
pub fn lock_account(user: SignedIn<Text>, edit tx: Tx) {
  _ = row.required(tx.one<Int>("select id from {access.own_account(user)} for no key update"))
}

pub fn lock_assignment(edit tx: Tx, id: Int) { lock(edit tx, :assignment, id) }

// Keeps the assignment from being closed.
pub fn hold_assignment(edit tx: Tx, id: Int) { hold(edit tx, :assignment, id) }

pub fn lock_exercise(edit tx: Tx, id: Int) { lock(edit tx, :exercise, id) }

// Keeps the exercise from being corrected.
pub fn hold_exercise(edit tx: Tx, id: Int) { hold(edit tx, :exercise, id) }

// Assignments and exercises have advisory locks. One on the row wouldn't do, since `for share` goes
// ahead of an update that's waiting, so a stream of attempts, even refused ones, could put it off.
table Subject | suffix: Str {
  assignment  | ".assignment"
  exercise    | ".exercise"
}

fn lock(edit tx: Tx, subject: Subject, id: Int) {
  tx.execute(
    "select pg_advisory_xact_lock(hashtextextended(current_schema() || {subject.suffix}, {id}))"
  )
}

fn hold(edit tx: Tx, subject: Subject, id: Int) {
  tx.execute(
    "select pg_advisory_xact_lock_shared(hashtextextended(current_schema() || {subject.suffix}, {id}))"
  )
}
