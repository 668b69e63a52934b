// Accounts and their tokens.
import keys { KeyChecks }
import tasks
import server/scenarios { TestClient }
import ../access { Role }
import ../main { secrets, with_server }
import ./steps { add_account, admin, post_pit, under_key, with_token }

with scenarios
with Keys, KeyChecks = secrets()

test "only admins hand out tokens, and a new token ends the last one" {
  with_server(() => {
    sue = add_account("sue", :surveyor)
    expect sue.post("/accounts/2/token", "").status() == 403
    expect sue.post("/accounts", `{"name":"bo","role":"admin"}`).status() == 403
    expect admin().post("/accounts/2/token", "").status() == 201
    expect post_pit(sue, "North", 3, 3, 3).status() == 401
  })
}

test "a repeated request for a token issues nothing, and leaves the first token working" {
  with_server(() => {
    id = admin().post("/accounts", `{"name":"pat","role":"planner"}`).int_at("id")
    issued = under_key("a").post("/accounts/{id}/token", "")
    first = with_token("first", issued.text_at("token"))
    repeat = under_key("a").post("/accounts/{id}/token", "")
    expect issued.status() == 201 and repeat.status() == 409
    expect repeat.text_at("code") == "already_done" and first.get("/pits").status() == 200

    second = with_token("second", under_key("b").post("/accounts/{id}/token", "").text_at("token"))
    expect second.get("/pits").status() == 200 and first.get("/pits").status() == 401
  })
}

test "a request for a token and its twins issue just one, which works" {
  with_server(() => {
    _ = add_account("pat", :planner)
    replies = tasks.map_index(3, _ => under_key("a").post("/accounts/2/token", ""))
    expect replies.map(reply => reply.status()).sorted() == [201, 409, 409]
    issued = replies.first_where(reply => reply.status() == 201) else panic("one was")
    expect with_token("pat", issued.text_at("token")).get("/pits").status() == 200
  })
}

test "the first admin isn't issued a token, which couldn't end ADMIN_TOKEN" {
  with_server(() => {
    refusal = admin().post("/accounts/1/token", "")
    expect refusal.status() == 409 and refusal.text_at("code") == "token_is_setting"
  })
}

type AccountIds = List<AccountId> where it.size <= 8
type AccountId = Int where 1 <= it <= 4

test "an account's only working token is the last that it was given" (asked: AccountIds) {
  with_server(() => {
    var given: List<List<TestClient>> = [[admin()]]
    for role in Role.all { given.push([add_account(role.name, role)]) }

    for id in asked {
      reply = admin().post("/accounts/{id}/token", "")
      if reply.status() == 201 {
        given[id - 1].push(with_token("{id}", reply.text_at("token")))
      }

      for clients in given {
        for index, client in clients {
          expect client.get("/pits").status() == if index == clients.size - 1 { 200 } else { 401 }
        }
      }
    }
  })
}
