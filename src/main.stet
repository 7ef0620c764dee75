// The Foreign Key Practice Lab's server. Any number of them can share one database.
// NOTES.md lists the rules that must always hold, and README.md says what checks each of them.

import cores
import keys
import settings
import system
import server/config
import server/db { Db, Tx }
import server/http
import server/tables
import ./access { Role }
import ./accounts
import ./answers
import ./assignments
import ./attempts
import ./copies
import ./corrections
import ./database
import ./exercises
import ./practice
import ./results
import ./students

// A statement on one person's rows is on those of the person who signed in to that request.
claim before tables.OfMember.writable(owner, _) inside access.own_account,
    access.own_copies,
    access.own_attempts,
    access.own_verdicts {
  last http.SignedIn<Text>.owner returned caller and owner.id == caller.id
}

claim before tables.OfMember.readable(owner, _) inside access.visible_attempts {
  last http.SignedIn<Text>.owner returned caller and owner.id == caller.id
}

// Only these can ask for everyone's rows. None of them is about copies, so don't add one that is.
claim never uses tables.OfMember.whole except [
  access.sign_in,
  access.accounts_to_manage,
  access.students,
  access.visible_attempts,
  access.all_answers,
  access.all_verdicts,
  access.Attempts.column,
]

claim never uses tables.OfMember.readable_of_members

// A byte of text can take six in JSON. So the largest exercise is 5 MB, its prediction 6.5 MB and
// its report over 40 MB. test/at_full_size.py checks that they fit.
const exercise_limits = http.Options { max_body: 8_000_000, cpu: 5s }

fn add_routes(edit router: http.Router<Text>) {
  accounts.add_routes(edit router)
  router.with(exercise_limits, group => {
    exercises.add_routes(edit group)
    corrections.add_routes(edit group)
    copies.add_routes(edit group)
    practice.add_routes(edit group)
    attempts.add_routes(edit group)
    assignments.add_routes(edit group)
    answers.add_routes(edit group)
    results.add_routes(edit group)
  })

  students.add_routes(edit router)
  router.health("/healthz", () => true)
}

// HOSTS lists the names that the server answers to, and DATABASE_URL names the database.
fn main() {
  system.private_file_modes()  // so that this machine's other users can't read what it saves
  host = settings.host("HOST") else "127.0.0.1"
  port = settings.port("PORT") else 8080
  admin_token = Keys.get("ADMIN_TOKEN") else fail config.invalid("ADMIN_TOKEN", "it isn't set")
  if not keys.has_min_size(admin_token, 16) {
    fail config.invalid("ADMIN_TOKEN", "it's under 16 bytes, so it could be guessed")
  }

  http_config = http.Config { staff_role: Int(Role.assistant) }

  // Check the settings first, since a migration can't be undone.
  http_config.validate(host)

  // Each student's writes take turns, by `locks.lock_account`. If transactions were serializable
  // instead, different students' would keep conflicting, though they share no rows.
  var opened = db.open_from_settings(db.all_read_committed())
  opened.migrate<database.Migrations>()

  // Up to four cores serve requests. They share what's created above, and the database's
  // connections. Each has its own copy of anything that's created inside this call.
  cores.each(config.core_count(port), _ => {
    with Db = opened {
      http.serve(
        host,
        port,
        http_config,
        request => access.sign_in(request, admin_token),
        http.json_errors,
        add_routes,
      )
    }
  })
}
