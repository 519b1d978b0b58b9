// Accounts and their tokens, and shutting someone out (rules 9 and 18 in NOTES.md).
import json
import tasks
import server/scenarios { Reply, anonymous, set_peer, start, wait }
import /src/main { with_server }
import ./helpers/sending {
  Person, add_partners, add_person, add_program, add_semester, all_north, director, log, night,
  report, supply, with_token,
}
import ./helpers/reading { charged, is_refused }
import ./helpers/set_ups { Visitors, second_night, set_up_observatory, set_up_visitors }
import ./helpers/racing { race, while_stalled_by }

with main

test "only the director hands out tokens, and a new token ends the last one" {
  with_server(() => {
    olga = add_person("olga", :operator)
    expect olga.client.get("/partners").status() == 200
    expect anonymous().get("/partners").status() == 401
    expect olga.client.post("/accounts/{olga.id}/token", "").status() == 403
    expect director().post("/accounts/{olga.id}/token", "").status() == 201
    expect olga.client.get("/partners").status() == 401
    for issuer in [director(), add_person("dan", :director).client] {
      expect issuer.post("/accounts/99/token", "").status() == 404
    }
  })
}

test "the director can look up accounts, without their tokens" {
  with_server(() => {
    olga = add_person("olga", :operator)
    expect director().get("/accounts").json_at("items.1")
      == `{"id":2,"name":"olga","role":"operator"}`
    expect olga.client.get("/accounts").status() == 403
  })
}

// ## A replaced token begins nothing more

// Sends a request whose body takes a second. Meanwhile the director ends the sender's token.
fn send_while_shut_out(person: Person, method: Str, path: Str, body: Str = "\{}") -> Reply {
  replies = tasks.map_index(2, at => {
    if at == 0 {
      return person.client.with_slow_body(1s).call(method, path, body)
    }

    wait(200ms)
    director().post("/accounts/{person.id}/token", "")
  })

  expect replies[1].status() == 201
  replies[0]
}

test "someone who is shut out can't finish a request that they had begun" {
  with_server(() => {
    olga = set_up_observatory()
    (dan, omar) = (add_person("dan", :director), add_person("omar", :operator))
    expect send_while_shut_out(dan, "POST", "/accounts/{dan.id}/token").status() == 401

    cloud = report(:weather, "12-01 21:00", "12-01 22:00")
    expect send_while_shut_out(omar, "POST", "/log", cloud).status() == 401
    expect olga.get("/log").int_at("items.size") == 0

    expect send_while_shut_out(add_person("ann", :astronomer), "GET", "/programs").status() == 401
  })
}

test "a change that's still waiting for its night is refused once its token is replaced" {
  with_server(() => {
    run = log(set_up_observatory(), :observation, "12-02 20:00", "12-03 06:00", ["stars"])
    omar = add_person("omar", :operator)
    while_stalled_by("lock table night in exclusive mode", () => {
      (deleted, replaced) = tasks.all(
        () => omar.client.delete("/log/{run}"),
        () => {
          wait(2s)
          director().post("/accounts/{omar.id}/token", "")
        },
      )

      expect replaced.status() == 201 and deleted.status() == 401
    })

    expect charged("stars") == "900.00"
  })
}

// ## Shutting a director out

// These are the steps in README.md.
test "a director is out once ADMIN_TOKEN and every account's token have been replaced" {
  with_server(() => {
    (dan, olga) = (add_person("dan", :director), add_person("olga", :operator))
    spare = dan.client.post("/accounts", `{"name":"Spare","role":"director"}`).int_at("id")
    issued = [1, olga.id, spare].map(id => {
      with_token("dan", dan.client.post("/accounts/{id}/token", "").text_at("token"))
    })

    new_token = "the admin's next token for tests"
    Keys.put("ADMIN_TOKEN", new_token.bytes)
    start([])
    admin = with_token("admin", new_token)
    expect admin.post("/accounts/{dan.id}/token", "").status() == 201
    for known in [director(), dan.client] { expect known.get("/partners").status() == 401 }
    for known in issued { expect known.get("/partners").status() == 200 }

    accounts = json.parse(admin.get("/accounts").body)
    for account in accounts.at("items").items() {
      expect admin.post("/accounts/{account.at("id").int()}/token", "").status() == 201
    }

    for known in issued { expect known.get("/partners").status() == 401 }
    expect admin.get("/partners").status() == 200
  })
}

test "a director who renews their token as they're shut out stays out" {
  with_server(() => {
    dan = add_person("dan", :director)
    senders = [director(), dan.client]
    replies = simulate(only: [], () => {
      tasks.map_index(2, at => senders[at].post("/accounts/{dan.id}/token", ""))
    })

    expect replies[0].status() == 201
    if replies[1].status() != 401 {
      expect with_token("dan", replies[1].text_at("token")).get("/accounts").status() == 401
    }
  })
}

test "of two directors who shut each other out at once, just one succeeds" {
  set_time_limit(5m)
  with_server(() => {
    (dan, dee) = (add_person("dan", :director), add_person("dee", :director))
    (first, second) = race(
      () => dan.client.post("/accounts/{dee.id}/token", ""),
      () => dee.client.post("/accounts/{dan.id}/token", ""),
    )

    expect [first.status(), second.status()].sorted() == [201, 401]
  })
}

// ## Shutting out someone who resists

test "an operator who keeps sending entries that are refused is still shut out" {
  set_time_limit(5m)
  loops = each(4, 8, 32)
  with_server(() => {
    add_partners()
    expect add_semester("A", "2026-12-01", "2026-12-02").status() == 201
    expect add_semester("B", "2026-12-03", "2026-12-03").status() == 201
    expect supply([night("2026-12-01"), second_night()], "A").status() == 204
    expect supply([night("2026-12-03")], "B").status() == 204
    expect add_program("stars", all_north, semester: "A").status() == 201
    expect add_program("dust", all_north, semester: "B").status() == 201
    omar = add_person("omar", :operator)
    run = log(omar.client, :observation, "12-02 20:00", "12-03 06:00", ["stars"])

    set_peer("sql", :slow(20ms))
    began = Clock.now()
    _ = tasks.map_index(loops + 1, n => {
      if n == loops {
        wait(1s)
        expect director().post("/accounts/{omar.id}/token", "").status() == 201
        expect Clock.now() - began < 3s
        return
      }

      refused = report(:interruption, "12-01 20:{n.zero_pad(2)}", "12-02 06:00", ["dust"])
      loop {
        reply = omar.client.post("/log", refused)
        if reply.status() == 401 { break }
        expect is_refused(reply, "wrong_semester")
      }
    })

    expect omar.client.delete("/log/{run}").status() == 401
    expect charged("stars") == "900.00"
  })
}

type StalledRequest =
  | add_entry
  | correct_entry
  | delete_entry
  | list_programs
  | list_charges
  | show_night

// Each of these requests gets as far as the books, and stops there with its locks and its
// connection. Forty of them are more than the server has connections for.
test "a token is replaced at once, however many requests its account has under way" {
  set_time_limit(5m)
  (request, count) = (each(StalledRequest.all), each(1, 40))
  with_server(() => {
    Visitors { ann, olga, .. } = set_up_visitors()
    run = "/log/{log(olga, :observation, "12-01 20:00", "12-01 21:00", ["stars"])}"
    (omar, cloud) = (add_person("omar", :operator), report(:weather, "12-01 20:00", "12-05 06:00"))
    (sender, method, path, body) = match request {
      :add_entry => (omar, "POST", Text("/log"), cloud)
      :correct_entry => (omar, "PUT", run, cloud)
      :delete_entry => (omar, "DELETE", run, "")
      :list_programs => (omar, "GET", "/programs", "")
      :list_charges => (ann, "GET", "/programs/stars/charges", "")
      :show_night => (ann, "GET", "/nights/2026-12-01", "")
    }

    while_stalled_by("lock table charge", () => {
      _ = tasks.map_index(count + 1, at => {
        if at < count {
          _ = sender.client.with_timeout(5m).call(method, path, body)
          return
        }

        wait(2s)
        asked = Clock.now()
        expect director().post("/accounts/{sender.id}/token", "").status() == 201
        expect sender.client.get("/partners").status() == 401
        expect Clock.now() - asked < 1s
      })
    })
  })
}
