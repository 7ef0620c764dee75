// Accounts and their tokens.
import server/scenarios { anonymous }
import /src/main { with_server }
import ./lab { add_account }

with main

test "only instructors add accounts and hand out tokens, and a new token ends the last one" {
  with_server(() => {
    (ann, tam) = (add_account("ann"), add_account("tam", "assistant"))
    for client in [ann, tam] {
      expect client.post("/accounts", `{"name":"eve","role":"instructor"}`).status() == 403
      expect client.post("/accounts/2/token", "").status() == 403
    }

    expect anonymous().post("/accounts/2/token", "").status() == 401
    expect add_account("ida", "instructor").post("/accounts/2/token", "").status() == 201
    expect ann.post("/accounts/2/token", "").status() == 401
  })
}
