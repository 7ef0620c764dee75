// The service's own SQL tables.
import server/db
import server/idempotency_sql

pub type Migrations {}

// At startup the server runs any of these that it hasn't run before. To change a table, add a step
// at the end, and never edit one that has run.
pub Migrations is db.Schema {
  steps = [
    // Another app has another id, so neither starts on the other's database.
    db.app_id("2ed9772bd63138ea"),
    idempotency_sql.create_table,
    db.step(
      "create_account",
      """
        create table account (
          id bigserial primary key,
          name text not null,
          role text not null check (role in ('student', 'assistant', 'instructor')),
          token_hash bytea unique);
        insert into account (name, role) values ('admin', 'instructor')
        """,
    ),
    db.step(
      "create_exercise",
      "create table exercise (id bigserial primary key, title text not null, dataset text not null)",
    ),
    db.step(
      "create_exercise_copy",
      """
        create table exercise_copy (
          student_id bigint not null references account,
          exercise_id bigint not null references exercise,
          dataset text not null,
          primary key (student_id, exercise_id))
        """,
    ),
    db.step(
      "create_attempt",
      """
        create table attempt (
          id bigserial primary key,
          student_id bigint not null references account,
          exercise_id bigint not null references exercise,
          created_at timestamptz not null default now(),
          outcome text not null check (outcome in ('succeeded', 'blocked')),
          is_correct boolean not null,
          report text not null);
        create index attempt_by_student on attempt (student_id, exercise_id, id)
        """,
    ),
    db.step(
      "create_verdict",
      """
        alter table attempt add unique (student_id, id);
        create table verdict (
          student_id bigint not null,
          attempt_id bigint not null,
          event text not null check (event in ('delete', 'key_change')),
          action text not null check (action in ('cascade', 'block', 'set_null')),
          is_right boolean not null,
          primary key (student_id, attempt_id, action),
          foreign key (student_id, attempt_id) references attempt (student_id, id))
        """,
    ),
    db.step(
      "create_assignment",
      """
        create table assignment (
          id bigserial primary key,
          title text not null,
          exercise_id bigint not null references exercise,
          is_open boolean not null default true,
          unique (exercise_id, id));
        create table question (
          assignment_id bigint not null references assignment,
          number bigint not null check (number >= 1),
          change text not null,
          primary key (assignment_id, number))
        """,
    ),
    db.step(
      "add_attempt_question",
      """
        alter table attempt
          add assignment_id bigint,
          add question bigint,
          add foreign key (assignment_id, question) references question match full,
          add foreign key (exercise_id, assignment_id) references assignment (exercise_id, id);
        create unique index one_answer_each on attempt (assignment_id, student_id, question)
          where assignment_id is not null
        """,
    ),
    db.step("add_attempt_mistakes", "alter table attempt add missed text[], add unexpected text[]"),
    db.step(
      "create_kept_dataset",
      """
        create table kept_dataset (
          assignment_id bigint primary key references assignment,
          dataset text not null)
        """,
    ),
    db.step(
      "add_assignment_revision",
      "alter table assignment add revision bigint not null default 0",
    ),
  ]
}
