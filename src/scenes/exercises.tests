// Defining exercises, and reading them.
import server/scenarios { anonymous }
import /src/main { with_server }
import /src/samples { library_tables }
import ./lab { add_account, admin, define, with_exercise }

with main

test "everyone who's signed in reads an exercise, and only an instructor defines one" {
  with_exercise(library_tables, () => {
    for client in [add_account("ann"), add_account("tam", "assistant")] {
      expect define(client, library_tables).status() == 403
      expect client.get("/exercises").json_at("items") == `[{"id":1,"title":"Library"}]`
      expect client.get("/exercises/1").json_at("tables.2.rows")
        == `[{"id":100,"book_id":10},{"id":101,"book_id":null}]`
      expect client.get("/exercises/2").status() == 404
    }

    expect anonymous().get("/exercises/1").status() == 401
  })
}

test "an exercise with a flaw is refused, and the reply says where it is" {
  with_server(() => {
    reply = define(admin(), library_tables.replace(`"author_id":2`, `"author_id":3`))
    expect reply.status() == 400 and reply.text_at("field") == "tables[1].rows[1].author_id"
    expect reply.contains("points at no row")
    for value in ["1.5", "true", "[]", "9223372036854775808", `"\u0000"`] {
      expect define(admin(), library_tables.replace(`"Austen"`, value)).status() == 400
    }

    expect admin().get("/exercises").int_at("items.size") == 0
  })
}
