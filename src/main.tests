// These tests run the real server beside an empty database, on a simulated network and clock.
import json
import keys { FakeKeys }
import tasks
import server/db { Schema }
import server/scenarios {
  Reply, TestClient, anonymous, as_user, becomes_true, day, kill, start, wait,
}
import server/test_db
import ./samples { library_tables }

with scenarios

const admin_token: Str = "the admin's token for tests"

// The test database accepts any client, so its password is empty.
with Keys, KeyChecks =
  FakeKeys.with_keys([("DATABASE_URL", "".bytes), ("ADMIN_TOKEN", admin_token.bytes)])

fn with_server(scene: fn()) { test_db.run(main, database.Migrations.steps, scene) }

fn with_token(name: Str, token: Str) -> TestClient {
  as_user(name).with_header("authorization", "Bearer {token}")
}

fn admin() -> TestClient { with_token("admin", admin_token) }

fn add_account(name: Str, role: Str = "student") -> TestClient {
  body = json.object().text("name", name).text("role", role).finish()
  id = admin().post("/accounts", body).int_at("id")
  with_token(name, admin().post("/accounts/{id}/token", "").text_at("token"))
}

test "only instructors add accounts and hand out tokens, and a new token ends the last one" {
  with_server(() => {
    (ann, tam) = (add_account("ann"), add_account("tam", "assistant"))
    for client in [ann, tam] {
      expect client.post("/accounts", `{"name":"eve","role":"instructor"}`).status() == 403
      expect client.post("/accounts/2/token", "").status() == 403
    }

    expect anonymous().post("/accounts/2/token", "").status() == 401
    expect add_account("ida", "instructor").post("/accounts/2/token", "").status() == 201
    expect ann.post("/accounts/2/token", "").status() == 401
  })
}

fn define(client: TestClient, tables: Str) -> Reply {
  client.post("/exercises", `{"title":"Library","tables":` + tables + "}")
}

// Runs a scene in which exercise 1 is the library.
fn with_library(scene: fn()) {
  with_server(() => {
    expect define(admin(), library_tables).int_at("id") == 1
    scene()
  })
}

test "everyone who's signed in reads an exercise, and only an instructor defines one" {
  with_library(() => {
    for client in [add_account("ann"), add_account("tam", "assistant")] {
      expect define(client, library_tables).status() == 403
      expect client.get("/exercises").json_at("items") == `[{"id":1,"title":"Library"}]`
      expect client.get("/exercises/1").json_at("tables.2.rows")
        == `[{"id":100,"book_id":10},{"id":101,"book_id":null}]`
      expect client.get("/exercises/2").status() == 404
    }

    expect anonymous().get("/exercises/1").status() == 401
  })
}

test "an exercise with a flaw is refused, and the reply says where it is" {
  with_server(() => {
    reply = define(admin(), library_tables.replace(`"author_id":2`, `"author_id":3`))
    expect reply.status() == 400 and reply.text_at("field") == "tables[1].rows[1].author_id"
    expect reply.contains("points at no row")
    for value in ["1.5", "true", "[]", "9223372036854775808", `"\u0000"`] {
      expect define(admin(), library_tables.replace(`"Austen"`, value)).status() == 400
    }

    expect admin().get("/exercises").int_at("items.size") == 0
  })
}
