// Accounts and their tokens.
import json
import random
import server/scenarios { TestClient, anonymous, start }
import ../access { Role }
import ../main { with_server }
import ./office { add_account, admin, is_refused, listed_ids, with_token }

with main

test "only an admin hands out tokens, and a new token ends the last one" {
  with_server(() => {
    ann = add_account("ann", "accountant")
    expect ann.get("/ships").status() == 200 and anonymous().get("/ships").status() == 401
    expect ann.post("/accounts/2/token", "").status() == 403
    expect admin().post("/accounts/2/token", "").status() == 201
    expect ann.get("/ships").status() == 401
  })
}

test "the first admin's token is a setting, which no request can replace" {
  with_server(() => {
    expect is_refused(admin().post("/accounts/1/token", ""), "token_is_a_setting")
    expect admin().get("/ships").status() == 200
  })
}

test "whatever the account, only the latest token that it was given works" {
  with_server(() => {
    holders = [admin()] + Role.all.map(role => add_account(role.name, role.name))
    for at, first in holders {
      var given: List<TestClient> = [first]
      for _ in 0..2 {
        reply = admin().post("/accounts/{at + 1}/token", "")
        if reply.status() == 201 { given.push(with_token("new", reply.text_at("token"))) }
        for n, holder in given {
          expect holder.get("/ships").status() == if n + 1 == given.size { 200 } else { 401 }
        }
      }
    }
  })
}

test "only an admin lists the accounts, and the list has nothing of their tokens" {
  with_server(() => {
    (ann, eve) = (add_account("Ann", "accountant"), add_account("Eve", "admin"))
    listed = admin().get("/accounts")
    expect listed.status() == 200
    expect listed.json_at("items")
      == `[{"id":1,"name":"admin","role":"admin"},{"id":2,"name":"Ann","role":"accountant"},`
        + `{"id":3,"name":"Eve","role":"admin"}]`
    expect eve.get("/accounts").body == listed.body
    expect ann.get("/accounts").status() == 403 and anonymous().get("/accounts").status() == 401
    expect add_account("Cal", "controller").get("/accounts").status() == 403

    expect admin().post("/accounts/3/token", "").status() == 201
    expect eve.get("/accounts").status() == 401
  })
}

test "accounts are listed by id, 100 to a page" {
  with_server(() => {
    _ = add_account("Zoe", "accountant")
    for _ in 0..148 {
      _ = admin().post("/accounts", `{"name":"Cal","role":"controller"}`)
    }

    // Replacing a token moves the account's row in the table.
    _ = admin().post("/accounts/2/token", "")
    first = admin().get("/accounts")
    second = admin().get("/accounts?after={first.text_at("next")}")
    expect listed_ids(first) == List.filled_by(100, at => at + 1)
    expect listed_ids(second) == List.filled_by(50, at => at + 101)
    expect not second.contains(`"next":"`)
  })
}

// Adds accounts and takes tokens, old accounts' too, with any admin's token that it has got.
// Returns every token that it has held.
fn intrude(edit rng: random.Rng) -> List<TestClient> {
  var held: List<TestClient> = [admin()], last_id = 3
  for _ in 0..30 {
    intruder = rng.choice(held) else panic("it starts with one")
    if rng.below(3) == 0 {
      role = Role.all[rng.below(Role.all.size)]
      added =
        intruder.post("/accounts", json.object().put("name", "Ann").put("role", role).finish())
      if added.status() == 201 { last_id = added.int_at("id") }
    } else {
      taken = intruder.post("/accounts/{1 + rng.below(last_id)}/token", "")
      if taken.status() == 201 { held.push(with_token("intruder", taken.text_at("token"))) }
    }
  }

  held
}

test "whatever was done with a leaked admin token, README.md's steps lock its holder out" {
  var rng = random.new(each(0..8))
  with_server(() => {
    _ = (add_account("ann", "accountant"), add_account("bob", "admin"))
    held = intrude(edit rng)

    changed: Str = "another admin's token for tests"
    Keys.put("ADMIN_TOKEN", changed.bytes)
    start([])
    expect held.any(client => client.get("/ships").status() == 200)

    owner = with_token("owner", changed)
    var path: Text = "/accounts?limit=2"
    loop {
      page = owner.get(path)
      expect page.status() == 200
      for id in listed_ids(page).filter(id => id != 1) {
        expect owner.post("/accounts/{id}/token", "").status() == 201
      }

      if not page.contains(`"next":"`) { break }
      path = "/accounts?limit=2&after={page.text_at("next")}"
    }

    expect held.all(client => client.get("/ships").status() == 401)
  })
}
