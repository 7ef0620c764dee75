// Data that older builds stored.
import sql
import /src/main { with_data_from }
import ./lab { admin, answer, correct, not_reached, revision_of, set_one_question, starting_tables }

with main

test "an attempt from before there were assignments is still practice" {
  earlier: Sql = `
    insert into exercise (title, dataset) values
      ('Old', '{"tables":[{"name":"author","key":"id","columns":["id"],"rows":[{"id":1}]}]}');
    insert into attempt (student_id, exercise_id, outcome, is_correct, report) values
      (1, 1, 'succeeded', true, '{"edit":{"type":"delete","table":"author","key":1},
        "prediction":[],"outcome":"succeeded",
        "effects":[{"table":"author","key":1,"effect":"deleted"}],
        "explanation":[{"step":1,"text":"author 1 is deleted, because you asked for that."}],
        "mark":{"is_correct":true,"missed":[],"unexpected":[]},"links":[]}')
    `
  with_data_from(:before_assignments, earlier, () => {
    attempt = admin().get("/attempts/1")
    expect attempt.text_at("report.outcome") == "succeeded" and not attempt.contains("assignment")

    set_one_question()
    expect answer(admin(), 1).json_at("report") == attempt.json_at("report")
  })
}

test "an exercise that was stored and answered before there were corrections can be corrected" {
  earlier: Sql = `
    insert into exercise (title, dataset) values ('Old', '{"tables":[
      {"name":"author","key":"id","columns":["id","name"],"rows":[{"id":1,"name":"Austin"}]}]}');
    insert into account (name, role) values ('ann', 'student');
    insert into assignment (title, exercise_id) values ('Old', 1);
    insert into question values (1, 1, '{"type":"delete","table":"author","key":1}');
    insert into attempt (student_id, exercise_id, assignment_id, question, outcome, is_correct, report)
    values (2, 1, 1, 1, 'succeeded', true, '{"edit":{"type":"delete","table":"author","key":1},
      "prediction":[],"outcome":"succeeded",
      "effects":[{"table":"author","key":1,"effect":"deleted"}],
      "explanation":[{"step":1,"text":"author 1 is deleted, because you asked for that."}],
      "mark":{"is_correct":true,"missed":[],"unexpected":[]},"links":[]}')
    `
  with_data_from(:before_summaries, earlier, () => {
    defined = starting_tables()
    expect correct("author", "1", "name", `"Austen"`).status() == 200
    expect starting_tables() == defined.replace("Austin", "Austen") and defined.contains("Austin")
    expect admin().get("/assignments/1").json_at("tables") == defined
  })
}

test "stored assignments start at revision 0, and kept rows stay kept without a student's answer" {
  earlier: Sql = `
    insert into exercise (title, dataset) values ('Old', '{"tables":[
      {"name":"author","key":"id","columns":["id","name"],"rows":[{"id":1,"name":"Austen"}]}]}');
    insert into assignment (title, exercise_id) values ('Kept', 1), ('Following', 1);
    insert into kept_dataset select 1, replace(dataset, 'Austen', 'Austin') from exercise
    `
  with_data_from(:before_revisions, earlier, () => {
    expect [1, 2].map(id => revision_of(id)) == [0, 0]
    expect not_reached("author", "1", "name", `"Eliot"`) == "[1]"
    expect admin().get("/assignments/1").text_at("tables.0.rows.0.name") == "Austin"
    expect admin().get("/assignments/2").text_at("tables.0.rows.0.name") == "Eliot"
    expect [1, 2].map(id => revision_of(id)) == [0, 1]
  })
}
