// Accounts and their tokens.
import server/scenarios { TestClient, anonymous }
import ../access
import ../main { with_server }
import ./support/calls { Person, add_person, admin, with_token }
import ./support/replies { expect_conflict }

with main

test "only an admin hands out tokens, and a new token ends the last one" {
  with_server(() => {
    clerk = add_person("cleo", "clerk")
    expect clerk.client.post("/accounts/1/token", "").status() == 403
    expect admin().post("/accounts/{clerk.id}/token", "").status() == 201
    expect clerk.client.post("/accounts/1/token", "").status() == 401
    expect anonymous().post("/accounts/1/token", "").status() == 401
  })
}

test "the first admin is refused a new token, which couldn't end ADMIN_TOKEN" {
  with_server(() => {
    expect_conflict(admin().post("/accounts/1/token", ""), "token_is_a_setting")
  })
}

test "of all the tokens that an account has been given, only the last one works" {
  with_server(() => {
    people = [Person { id: 1, client: admin() }]
      + access.Role.all.map(role => add_person(role.name, role.name))
    for person in people {
      var holders: List<TestClient> = [person.client]
      for _ in 0..2 {
        reply = admin().post("/accounts/{person.id}/token", "")
        expect reply.status() == if person.id == 1 { 409 } else { 201 }
        if reply.status() == 201 { holders.push(with_token("next", reply.text_at("token"))) }
      }

      for at, holder in holders {
        expect holder.get("/families").status() == if at == holders.size - 1 { 200 } else { 401 }
      }
    }
  })
}

test "staff can list the accounts, and dealers can't" {
  with_server(() => {
    expect add_person("ann", "dealer").client.get("/accounts").status() == 403
    expect add_person("cleo", "clerk").client.get("/accounts").text_at("items.1.name") == "ann"
  })
}
