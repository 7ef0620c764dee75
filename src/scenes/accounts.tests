// Accounts and their tokens.
import server/scenarios { anonymous }
import /src/main { with_server }
import ./lab { add_account, admin, with_token }

with main

test "only instructors add accounts and hand out tokens, and a new token ends the last one" {
  with_server(() => {
    (ann, tam) = (add_account("ann"), add_account("tam", "assistant"))
    for client in [ann, tam] {
      expect client.post("/accounts", `{"name":"eve","role":"instructor"}`).status() == 403
      expect client.post("/accounts/2/token", "").status() == 403
    }

    expect anonymous().post("/accounts/2/token", "").status() == 401
    expect add_account("ida", "instructor").post("/accounts/2/token", "").status() == 201
    expect ann.post("/accounts/2/token", "").status() == 401
  })
}

test "ADMIN_TOKEN still signs in after account 1 has been handed tokens" {
  with_server(() => {
    first = with_token("first", admin().post("/accounts/1/token", "").text_at("token"))
    second = with_token("second", admin().post("/accounts/1/token", "").text_at("token"))
    expect [first, second, admin()].map(client => client.get("/students").status())
      == [401, 200, 200]
  })
}
