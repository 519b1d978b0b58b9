// Setting up partners, semesters and programs.
import json
import /src/main { with_server }
import ./helpers/sending {
  add_partners, add_person, add_program, add_semester, all_north, all_south, director, grant, log,
  regrant, report, sixty_forty,
}
import ./helpers/reading { is_bad_field, is_refused }
import ./helpers/set_ups {
  Visitors, set_up_dark_june, set_up_observatory, set_up_semester, set_up_visitors,
}
import ./helpers/racing { race }

with main

// ## Partners and semesters

test "the director adds and renames a partner" {
  with_server(() => {
    ann = add_person("ann", :astronomer).client
    expect director().put("/partners/north", `{"name":"Nrth"}`).status() == 204
    expect director().put("/partners/north", `{"name":"North"}`).status() == 204
    expect ann.put("/partners/north", `{"name":"Mine"}`).status() == 403
    expect ann.get("/partners").json_at("items") == `[{"id":"north","name":"North"}]`
  })
}

test "a semester keeps its terms, until it's deleted" {
  with_server(() => {
    add_partners()
    expect add_semester("2026B", "2026-08-01", "2027-01-31").status() == 201
    shown = director().get("/semesters/2026B")
    expect shown.json_at("shares") == sixty_forty and shown.json_at("moonless_weight") == "1.50"
    expect director().get("/semesters").text_at("items.0.last_night") == "2027-01-31"

    expect director().delete("/semesters/2026B").status() == 204
    expect director().get("/semesters/2026B").status() == 404
  })
}

test "a semester with bad terms is refused" {
  with_server(() => {
    add_partners()
    expect add_semester("2026B", "2026-08-01", "2027-01-31").status() == 201
    expect is_refused(add_semester("2026B", "2027-02-01", "2027-07-31"), "id_taken")
    expect is_refused(add_semester("2027A", "2027-01-31", "2027-07-31"), "overlap")

    (first, last) = ("2027-02-01", "2027-07-31")
    unknown = `[{"partner":"east","percent":100}]`
    expect is_refused(add_semester("2027A", first, last, unknown), "unknown_partner")
    expect add_semester("2027A", first, last, `[{"partner":"west","percent":99}]`).status() == 400
    expect add_semester("2027A", first, last, weight: "1").status() == 400
    expect add_semester("2027A", last, first).status() == 400
    expect add_semester("2027A", first, "2028-02-02").status() == 400
    expect add_semester("2027A", "0000-01-01", "0000-02-01").status() == 400
    expect director().get("/semesters").int_at("items.size") == 1
  })
}

test "a new semester is open, and its terms can't say whether it's closed" {
  with_server(() => {
    set_up_dark_june()
    terms = json.object()
      .put("id", "B")
      .put("first_night", "2026-07-01")
      .put("last_night", "2026-07-02")
      .raw("moonless_weight", "1.5")
      .raw("shares", sixty_forty)
      .put("closed", each(true, false))
    reply = director().post("/semesters", terms.finish())
    expect is_bad_field(reply, "closed") and reply.text_at("code") == "unknown_name"
    expect director().get("/semesters/B").status() == 404

    expect add_semester("B", "2026-07-01", "2026-07-02").status() == 201
    expect director().get("/semesters/B").json_at("closed") == "false"
  })
}

// ## Programs

test "a program needs its semester, its partners and its astronomers" {
  with_server(() => {
    set_up_semester()
    expect add_program("stars", all_north, semester: "2030A").status() == 404
    expect is_refused(add_program("stars", `[{"partner":"west","percent":100}]`), "unknown_partner")
    expect is_refused(add_program("stars", all_north, [99]), "unknown_account")
    expect add_program("stars", all_north).status() == 201
    expect is_refused(add_program("stars", all_north), "id_taken")

    expect is_refused(director().delete("/semesters/2026B"), "in_use")
    expect director().delete("/programs/stars").status() == 204
    expect director().delete("/semesters/2026B").status() == 204
  })
}

test "an allocation is from 0 to 10,000,000, even if that's less than has been charged" {
  with_server(() => {
    set_up_dark_june()
    _ = log(director(), :observation, "06-01 20:00", "06-01 21:00", ["stars"])
    expect regrant("stars", all_north, 10_000_000).status() == 204
    expect director().get("/programs/stars").json_at("remaining") == "9999910.00"
    expect regrant("stars", all_north, 0).status() == 204
    expect director().get("/programs/stars").json_at("remaining") == "-90.00"

    expect is_bad_field(regrant("stars", all_north, -0.01), "allocation")
    expect is_bad_field(regrant("stars", all_north, 10_000_000.01), "allocation")
    expect director().get("/programs/stars").json_at("remaining") == "-90.00"
  })
}

test "when a program is deleted as it's logged, one of them is refused" {
  set_time_limit(5m)
  with_server(() => {
    olga = set_up_observatory()
    (logged, deleted) = race(
      () => olga.post("/log", report(:observation, "12-01 20:00", "12-01 21:00", ["stars"])),
      () => director().delete("/programs/stars"),
    )

    expect (logged.status() == 201 and is_refused(deleted, "in_use"))
      or (deleted.status() == 204 and is_refused(logged, "unknown_program"))
  })
}

test "a program that's changed twice at once is left as one of them says" {
  set_time_limit(5m)
  with_server(() => {
    Visitors { ann, bob, .. } = set_up_visitors()
    (first, second) = race(
      () => director().put("/programs/stars", grant(all_north, [ann.id]).finish()),
      () => director().put("/programs/stars", grant(all_south, [bob.id]).finish()),
    )

    expect first.status() == 204 and second.status() == 204
    shown = director().get("/programs/stars")
    astronomer = if shown.json_at("shares") == all_north { ann.id } else { bob.id }
    expect shown.json_at("astronomers") == "[{astronomer}]"
  })
}

test "a program that's deleted twice at once is found just once" {
  set_time_limit(5m)
  with_server(() => {
    _ = set_up_observatory()
    (first, second) =
      race(() => director().delete("/programs/stars"), () => director().delete("/programs/stars"))
    expect [first.status(), second.status()].sorted() == [204, 404]
  })
}
