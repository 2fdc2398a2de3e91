// These tests run the real server beside an empty database, on a simulated network and clock.
import sql { Sql }
import tasks
import server/access_test { Customer }
import server/db { Schema }
import server/request_search
import server/scenarios { Reply, anonymous, kill, start, wait }
import server/test_db
import ./scenes/helpers {
  Worker, add_member, add_shift, add_wing, add_worker, admin, all_departures, all_records, at,
  correct, departure_count, departures_except, end_shift, is_refusal, item, items_of, lines_of,
  listed, mark_absent, night, plan_of, plan_path, proposed, record_queries, report, take_plan,
  terms, times_body, with_server, with_server_after,
}
import ./scenes/homes { OakElmAndAsh, Relieved, add_oak_and_ash, add_oak_elm_and_ash }

with scenarios, Keys, KeyChecks = helpers.fake_keys()

// ## Taking a break plan

test "a coordinator takes a plan of any times and lengths, and gets ordinary departures" {
  with_server(() => {
    OakElmAndAsh { ash, ann, bob, cy, .. } = add_oak_elm_and_ash()
    items = [item(cy.shift, "06:15", "07:00", (ann.shift, ash)), item(bob.shift, "22:00", "22:05")]
    expect ann.client.post("/break-plan", plan_of(items)).status() == 403
    expect take_plan([]).status() == 201 and take_plan([]).body == `{"departures":[]}`
    expect departure_count() == 0

    taken = take_plan(items)
    expect taken.status() == 201
      and listed(taken, "departures", ["kind", "shift_id"]) == [
        "06:15-07:00 move {ann.shift}",
        "06:15-07:00 break {cy.shift}",
        "22:00-22:05 break {bob.shift}",
      ]
    expect taken.int_at("departures.0.wing_id") == ash
    expect admin().get("/shifts/{ann.shift}/departures").json_at("items.0")
      == taken.json_at("departures.0")
    expect ann.client.delete("/departures/{taken.int_at("departures.0.id")}").status() == 204
    expect report().int_at("staff_minutes_short") == 45
  })
}

test "a plan that gives someone two things at once gets 400, whatever else is wrong with it" {
  with_server(() => {
    OakElmAndAsh { oak, elm, ash, ann, bob, tia, cy, .. } = add_oak_elm_and_ash()
    anns_next = add_shift(ann.id, oak, "07:00", "11:00").int_at("id")
    relieved = item(cy.shift, "00:00", "00:30", (ann.shift, ash))
    for second in [
      item(ann.shift, "00:00", "00:30", (bob.shift, ash)),
      item(tia.shift, "00:29", "01:00", (ann.shift, elm)),
      item(cy.shift, "23:00", "00:01"),
      item(bob.shift, "02:00", "02:30", (bob.shift, oak)),
      item(ann.shift, "02:00", "02:30", (anns_next, oak)),
    ] {
      expect take_plan([item(99, "03:00", "03:30"), copy relieved, copy second]).status() == 400
    }

    expect departure_count() == 0
    expect take_plan([relieved, item(ann.shift, "00:30", "01:00")]).status() == 201
  })
}

test "the first item that fails decides, and nothing is recorded" {
  with_server(() => {
    OakElmAndAsh { elm, ash, ann, bob, sam, cy, .. } = add_oak_elm_and_ash()
    rest = item(ann.shift, "00:00", "00:30")
    failing = [
      (item(ann.shift, "01:00", "01:30", (cy.shift, elm)), "has_break", ann.shift),
      (item(bob.shift, "00:29", "01:00"), "unsafe", bob.shift),
      (item(bob.shift, "02:00", "02:30", (cy.shift, elm)), "unsafe", bob.shift),
      (item(sam.shift, "03:00", "03:30", (bob.shift, elm)), "unsafe", sam.shift),
    ]
    for (bad, code, shift) in failing {
      expect is_refusal(take_plan([copy rest, copy bad, item(99, "05:00", "05:30")]), code, shift)
      expect take_plan([copy rest, item(99, "05:00", "05:30"), copy bad]).status() == 404
    }

    expect departure_count() == 0
    expect take_plan([rest, item(ann.shift, "01:00", "01:31")]).status() == 201
    expect is_refusal(take_plan([item(ann.shift, "04:00", "04:31")]), "has_break", ann.shift)

    // Neither an absence nor a move is a break.
    _ = (mark_absent(bob, "06:00"), bob.move_to(ash, "05:00", "06:00"))
    expect take_plan([item(bob.shift, "04:00", "04:30")]).status() == 201
  })
}

test "anything else in a plan is refused as a single move or break is" {
  with_server(() => {
    OakElmAndAsh { oak, ash, ann, bob, sue, cy, .. } = add_oak_elm_and_ash()
    nobody = Worker { ..copy ann, shift: 99 }
    _ = admin().patch("/shifts/{bob.shift}", times_body("22:00", "06:00").finish())
    for _ in 0..99 { _ = sue.move_to(oak, "22:00", "22:01") }
    last_with_room = item(sue.shift, "23:00", "23:10")
    unsafe = item(cy.shift, "04:00", "05:00")
    refused = [
      item(99, "01:00", "01:30"),
      item(cy.shift, "01:00", "01:30", (99, ash)),
      item(cy.shift, "01:00", "01:30", (ann.shift, 99)),
      item(ann.shift, "01:30", "01:00"),
      item(ann.shift, "06:45", "07:15"),
      item(cy.shift, "05:45", "06:15", (bob.shift, ash)),
      item(sue.shift, "01:00", "01:30"),
      item(cy.shift, "01:00", "01:30", (sue.shift, ash)),
    ].map(bad => take_plan([copy last_with_room, copy bad, copy unsafe]))
    expect departure_count() == 99

    expect take_plan([last_with_room]).status() == 201
    singles = [
      nobody.ask("01:00", "01:30"),
      nobody.ask("01:00", "01:30", ash),
      ann.ask("01:00", "01:30", 99),
      ann.ask("01:30", "01:00"),
      ann.ask("06:45", "07:15"),
      bob.ask("05:45", "06:15", ash),
      sue.ask("01:00", "01:30"),
      sue.ask("01:00", "01:30", ash),
    ]
    expect singles.map(reply => reply.status()) == [404, 404, 404, 400, 409, 409, 409, 409]
    for i, single in singles {
      expect refused[i].status() == single.status() and refused[i].body == single.body
    }
  })
}

test "when two plans and a single break all need the one spare person, only one is accepted" {
  with_server(() => {
    OakElmAndAsh { elm, ash, ann, bob, sue, sam, tia, cy, .. } = add_oak_elm_and_ash()
    plans = [
      [item(ann.shift, "23:00", "23:30"), item(cy.shift, "02:00", "02:30", (ann.shift, ash))],
      [
        item(tia.shift, "01:00", "01:30", (bob.shift, elm)),
        item(sam.shift, "02:29", "03:00", (sue.shift, elm)),
      ],
    ]
    statuses = simulate(only: [], () => tasks.map_index(3, i => {
      reply = if i < 2 { take_plan(plans[i]) } else { bob.ask("02:15", "02:45") }
      reply.status()
    }))

    expect statuses.sorted() == [201, 409, 409]
    expect departure_count()
      == if statuses[0] == 201 { 3 } else if statuses[1] == 201 { 4 } else { 1 }
    expect report().json_at("is_covered") == "true"
  })
}

// ## Proposing a break plan

const first_five: List<Text> = [
  "Ann 00:00",
  "Bob 00:30",
  "Sue 01:00",
  "Sam 01:30 (Sue to Elm)",
  "Tia 02:00 (Ann to Elm)",
]

test "everyone on a tight night gets a break, and the night is still covered" {
  with_server(() => {
    ann = add_oak_elm_and_ash().ann
    plan = ann.client.get(plan_path())
    expect lines_of(plan) == first_five + ["Cy 02:30 (Ann to Ash)"]
    expect plan.json_at("breaks.5")
      == `{"shift_id":6,"name":"Cy","starts_at":"2027-03-02T02:30:00Z",`
        + `"ends_at":"2027-03-02T03:00:00Z","relief":{"shift_id":1,"name":"Ann","wing_id":3}}`
    expect ann.client.post("/break-plan", plan_of(items_of(plan))).status() == 403
    expect departure_count() == 0

    taken = admin().post("/break-plan", each(plan_of(items_of(plan)), copy plan.body))
    expect taken.status() == 201 and taken.int_at("departures.size") == 9
    expect report().json_at("is_covered") == "true"
    expect ann.client.get(plan_path()).body == `{"breaks":[],"unplaced":[]}`
  })
}

test "a short window leaves people with no cover, or with no time" {
  with_server(() => {
    _ = add_oak_elm_and_ash()
    expect proposed("00:00", "02:30") == first_five + ["Cy no_cover"]
    expect admin().get(plan_path("00:00", "02:30")).json_at("unplaced")
      == `[{"shift_id":6,"name":"Cy","reason":"no_cover"}]`
    expect proposed("22:00", "00:00")
      == ["Ann 23:00", "Bob 23:30", "Sue no_cover", "Sam no_cover", "Tia no_cover", "Cy no_cover"]
    expect proposed("22:00", "23:29")
      == ["Ann", "Bob", "Sue", "Sam", "Tia", "Cy"].map(name => "{name} no_time")
  })
}

test "a break outside the window counts, but a shorter one or an absence doesn't" {
  with_server(() => {
    OakElmAndAsh { ann, bob, sue, .. } = add_oak_elm_and_ash()
    _ = (ann.take_break("22:30", "23:00"), bob.take_break("00:00", "00:15"))
    _ = mark_absent(sue, "04:00", "05:00")
    expect proposed() == [
      "Bob 00:15",
      "Sue 00:45",
      "Sam 01:15 (Sue to Elm)",
      "Tia 01:45 (Ann to Elm)",
      "Cy 02:15 (Ann to Ash)",
    ]
  })
}

test "a shift that ends early goes first unless it's too short, and no aide relieves a supervisor" {
  with_server(() => {
    end_shift(add_oak_elm_and_ash(sues_grade: "aide").cy, "03:00")
    expect proposed() == [
      "Cy 00:00 (Ann to Ash)",
      "Ann 00:30",
      "Bob 01:00",
      "Sue 01:30",
      "Tia 02:00 (Ann to Elm)",
      "Sam no_cover",
    ]
    expect lines_of(admin().get("{plan_path()}&min_shift_minutes=300")) == proposed()
    expect lines_of(admin().get("{plan_path()}&min_shift_minutes=301"))
      == ["Ann 00:00", "Bob 00:30", "Sue 01:00", "Tia 01:30 (Ann to Elm)", "Sam no_cover"]
  })
}

test "a helper isn't given a break while they're relieving someone" {
  with_server(() => {
    OakElmAndAsh { oak, ash, ann, bob, cy, .. } = add_oak_elm_and_ash()
    _ = add_worker("Di", oak)
    end_shift(cy, "06:00")
    expect proposed("00:00", "00:30")
      == ["Cy 00:00 (Ann to Ash)", "Bob 00:00"]
        + ["Ann", "Sue", "Sam", "Tia", "Di"].map(name => "{name} no_cover")
    expect take_plan([
      item(cy.shift, "00:00", "00:30", (ann.shift, ash)),
      item(ann.shift, "00:00", "00:30", (bob.shift, ash)),
    ]).status() == 400
  })
}

test "someone waits for a colleague to arrive rather than be relieved" {
  with_server(() => {
    (ash, di) = (add_oak_elm_and_ash().ash, add_member("Di").id)
    _ = (admin().post("/people/{di}/qualifications", terms("aide")), add_shift(di, ash, "03:00"))
    expect proposed() == first_five + ["Cy 03:00", "Di 04:00"]
  })
}

test "a plan that has stopped being safe is refused whole, and accepted without that item" {
  with_server(() => {
    OakElmAndAsh { bob, cy, .. } = add_oak_elm_and_ash()
    items = items_of(admin().get(plan_path()))
    _ = mark_absent(bob, "02:30")
    expect is_refusal(take_plan(items), "unsafe", cy.shift) and departure_count() == 1
    expect take_plan(items[..5]).status() == 201
  })
}

test "when a plan is taken twice at once, it's recorded once" {
  with_server(() => {
    ann = add_oak_elm_and_ash().ann
    items = items_of(admin().get(plan_path()))
    replies = simulate(only: [], () => tasks.map_index(2, _ => take_plan(items)))
      .sorted_by(reply => reply.status())
    expect replies[0].status() == 201 and is_refusal(replies[1], "has_break", ann.shift)
    expect departure_count() == 9
  })
}

test "a plan is recorded whole and once, even if a reply is lost and it's sent again" {
  with_server(() => {
    _ = add_oak_elm_and_ash()
    body = admin().get(plan_path()).body
    coordinator = admin().with_header("idempotency-key", "k")
    _ = simulate(only: [:lost_reply], () => coordinator.post("/break-plan", body))
    expect departure_count() is 0 | 9
    expect coordinator.post("/break-plan", body).status() == 201 and departure_count() == 9
  })
}

test "a plan needs a window of up to 24 hours, and a length" {
  with_server(() => {
    from = "from=2027-04-01T00:00:00Z"
    day = "{from}&to=2027-04-02T00:00:00Z"
    expect admin().get("/break-plan?{day}&minutes=1").status() == 200
    expect anonymous().get("/break-plan?{day}&minutes=1").status() == 401
    for (query, field) in [
      ("{from}&minutes=30", "to"),
      ("to=2027-04-02T00:00:00Z&minutes=30", "from"),
      ("{from}&to=2027-04-02T00:01:00Z&minutes=30", "to"),
      ("{from}&to=2027-04-01T00:00:00Z&minutes=30", "to"),
      ("{day}", "minutes"),
      ("{day}&minutes=0", "minutes"),
      ("{day}&minutes=30&min_shift_minutes=-1", "min_shift_minutes"),
    ] {
      reply = admin().get("/break-plan?{query}")
      expect reply.status() == 400 and reply.text_at("field") == field
    }
  })
}

test "four hours into the night, a plan starts from now" {
  with_server(() => {
    ann = add_oak_and_ash().ann
    wait(17h + 40s)
    expect proposed("22:00", "07:00")
      == ["Ann 02:00", "Bob 02:30", "Sue 03:00", "Cy 03:30 (Ann to Ash)"]
    over = admin().get(plan_path("22:00", each("02:00", "23:00")))
    expect over.status() == 409 and over.text_at("code") == "window_over"
    expect proposed("22:00", "02:01") == ["Ann", "Bob", "Sue", "Cy"].map(name => "{name} no_time")

    // A window that's too long or backward is judged as it was sent.
    for window in [
      "from={at("22:00")}&to=2027-03-02T23:00:00Z",
      "from=2027-02-01T00:00:00Z&to={at("22:00")}",
      "from={at("23:00")}&to={at("22:00")}",
    ] {
      expect admin().get("/break-plan?{window}&minutes=30").status() == 400
    }

    expect take_plan([item(ann.shift, "23:00", "23:30")]).status() == 201
  })
}

// ## A break and its relief

data Planned { reply: Reply, sams: Relieved, tias: Relieved, cys: Relieved }

// Takes the plan of `first_five`, and then "Cy 02:30 (Ann to Ash)".
fn take_proposal() -> Planned {
  reply = admin().post("/break-plan", admin().get(plan_path()).body)
  pairs = [3, 5, 7].map(i => Relieved {
    move: reply.int_at("departures.{i}.id"),
    rest: reply.int_at("departures.{i + 1}.id"),
  })

  Planned { reply, sams: pairs[0], tias: pairs[1], cys: pairs[2] }
}

test "a planned break has its relief's id, and no other departure has that field" {
  with_server(() => {
    OakElmAndAsh { ann, bob, sue, sam, tia, cy, .. } = add_oak_elm_and_ash()
    Planned { reply, sams, tias, cys } = take_proposal()
    for (i, worker, pair) in [(4, sam, sams), (6, tia, tias), (8, cy, cys)] {
      expect reply.int_at("departures.{i}.relief_id") == pair.move
      expect worker.departures().json_at("items.0") == reply.json_at("departures.{i}")
    }

    for i in [0, 1, 2, 3, 5, 7] {
      expect not reply.json_at("departures.{i}").contains("relief_id")
    }

    for worker in [ann, bob, sue] { expect not worker.departures().contains("relief_id") }
  })
}

test "a break outlasts its relief, and doesn't adopt another move at the same time" {
  with_server(() => {
    OakElmAndAsh { ash, ann, bob, cy, .. } = add_oak_elm_and_ash()
    cys = take_proposal().cys
    expect each(admin(), ann.client).delete("/departures/{cys.move}").status() == 204
    expect listed(cy.departures(), "items") == ["02:30-03:00"]
    expect not cy.departures().contains("relief_id")
    expect report().int_at("wings.2.staff_minutes_short") == 30

    expect bob.move_to(ash, "02:30", "03:00").status() == 201
    expect admin().delete("/departures/{cys.rest}").status() == 204
    expect listed(bob.departures(), "items", ["kind"]) == ["00:30-01:00 break", "02:30-03:00 move"]
  })
}

test "deleting a break deletes its relief, and nothing else" {
  with_server(() => {
    _ = add_oak_elm_and_ash()
    cys = take_proposal().cys
    others = departures_except([cys.rest, cys.move])
    expect admin().delete("/departures/{cys.rest}").status() == 204
    expect all_departures() == others and others.size == 7
    expect proposed() == ["Cy 02:30 (Ann to Ash)"]
  })
}

test "deleting a shift deletes its breaks' reliefs, but not the breaks that it relieves" {
  with_server(() => {
    OakElmAndAsh { ann, sam, tia, cy, .. } = add_oak_elm_and_ash()
    sams = take_proposal().sams
    others = departures_except([sams.rest, sams.move])
    expect admin().delete("/shifts/{sam.shift}").status() == 204
    expect all_departures() == others

    expect admin().delete("/shifts/{ann.shift}").status() == 204
    for worker in [tia, cy] {
      expect worker.departures().text_at("items.0.kind") == "break"
      expect not worker.departures().contains("relief_id")
    }
  })
}

test "an aide who deletes their break doesn't delete the helper's move" {
  with_server(() => {
    OakElmAndAsh { ann, cy, .. } = add_oak_elm_and_ash()
    cys = take_proposal().cys
    others = departures_except([cys.rest])
    expect ann.client.delete("/departures/{cys.rest}").status() == 404
    expect cy.client.delete("/departures/{cys.rest}").status() == 204
    expect all_departures() == others
  })
}

test "a relief slips with its break, and the night is still covered" {
  with_server(() => {
    OakElmAndAsh { ash, ann, cy, .. } = add_oak_elm_and_ash()
    cys = take_proposal().cys
    others = departures_except([cys.rest, cys.move])
    slipped = correct(admin(), cys.rest, "02:50", "03:20", only_if_safe: true)
    expect slipped.status() == 200 and slipped.json_at("unsafe_times") == "[]"
    expect slipped.int_at("id") == cys.rest and slipped.int_at("relief_id") == cys.move
    expect listed(cy.departures(), "items") == ["02:50-03:20"]
    expect listed(ann.departures(), "items", ["id"])[2] == "02:50-03:20 {cys.move}"
    expect ann.departures().int_at("items.2.wing_id") == ash
    expect departures_except([cys.rest, cys.move]) == others
    expect report().json_at("is_covered") == "true"
  })
}

test "a break can't safely slip to when its helper can't be spared" {
  with_server(() => {
    bob = add_oak_elm_and_ash().bob
    cys = take_proposal().cys
    _ = mark_absent(bob, "03:10")
    before = all_departures()
    refused = correct(admin(), cys.rest, "02:50", "03:20", only_if_safe: true)
    expect refused.status() == 409 and refused.text_at("code") == "unsafe"
    expect all_departures() == before

    slipped = correct(admin(), cys.rest, "02:50", "03:20", only_if_safe: false)
    expect slipped.status() == 200 and listed(slipped, "unsafe_times") == ["03:10-03:20"]
    expect [0, 1, 2].map(i => report().int_at("wings.{i}.staff_minutes_short")) == [10, 0, 0]
  })
}

test "a break can't slip past the end of its helper's shift" {
  with_server(() => {
    ann = add_oak_elm_and_ash().ann
    cys = take_proposal().cys
    end_shift(ann, "03:10")
    before = all_departures()
    refused = correct(admin(), cys.rest, "02:50", "03:20", only_if_safe: each(false, true))
    expect refused.status() == 409
    expect refused.body == correct(admin(), cys.move, "02:50", "03:20").body
    expect all_departures() == before
  })
}

test "a relief that's corrected by itself gets both times back from its break's next correction" {
  with_server(() => {
    OakElmAndAsh { ann, cy, .. } = add_oak_elm_and_ash()
    cys = take_proposal().cys
    expect correct(admin(), cys.move, "02:30", "03:15").status() == 200
    expect listed(cy.departures(), "items", ["relief_id"]) == ["02:30-03:00 {cys.move}"]

    start = each("02:35", "02:30")
    expect correct(admin(), cys.rest, start, only_if_safe: true).status() == 200
    expect listed(cy.departures(), "items") == ["{start}-03:00"]
    expect listed(ann.departures(), "items")[2] == "{start}-03:00"
  })
}

test "a relief that slips doesn't become the helper's last move" {
  with_server(() => {
    OakElmAndAsh { oak, ann, .. } = add_oak_elm_and_ash()
    cys = take_proposal().cys
    _ = ann.move_to(oak, "03:10", "03:30")
    expect listed(correct(admin(), cys.rest, "02:50", "03:20"), "unsafe_times") == ["03:10-03:20"]
    expect listed(report(), "wings.2.periods") == ["03:10-03:20"]
  })
}

test "an aide's correction of their break leaves the helper's move, and is judged without it" {
  with_server(() => {
    OakElmAndAsh { ann, cy, .. } = add_oak_elm_and_ash()
    cys = take_proposal().cys
    end_shift(ann, "03:10")
    others = departures_except([cys.rest])
    expect correct(ann.client, cys.rest, "02:35", "03:00").status() == 404
    expect correct(cy.client, cys.rest, "02:50", "03:20", only_if_safe: true).text_at("code")
      == "unsafe"

    slipped = correct(cy.client, cys.rest, "02:50", "03:20")
    expect listed(slipped, "unsafe_times") == ["03:00-03:20"]
    expect slipped.int_at("relief_id") == cys.move and departures_except([cys.rest]) == others
  })
}

test "when a break slips just as its helper's colleague asks for one, only one is accepted" {
  with_server(() => {
    OakElmAndAsh { ann, bob, cy, .. } = add_oak_elm_and_ash()
    cys = take_proposal().cys
    statuses = simulate(only: [], () => tasks.map_index(2, i => {
      if i == 1 { return bob.ask("03:00", "03:30").status() }
      correct(admin(), cys.rest, "02:50", "03:20", only_if_safe: true).status()
    }))

    rest = listed(cy.departures(), "items")[0]
    expect (statuses[0], statuses[1]) == if rest == "02:50-03:20" { (200, 409) } else { (409, 201) }
    expect listed(ann.departures(), "items")[2] == rest
    expect report().json_at("is_covered") == "true"
  })
}

test "a break can slip just as its relief is deleted" {
  with_server(() => {
    cy = add_oak_elm_and_ash().cy
    cys = take_proposal().cys
    statuses = simulate(only: [], () => tasks.map_index(2, i => {
      if i == 1 { return admin().delete("/departures/{cys.move}").status() }
      correct(admin(), cys.rest, "02:50", "03:20").status()
    }))

    expect statuses == [200, 204] and departure_count() == 8
    expect listed(cy.departures(), "items") == ["02:50-03:20"]
    expect not cy.departures().contains("relief_id")
  })
}

const plan_from_before_reliefs: Sql = """
  insert into wing (name) values ('Oak'), ('Ash');
  insert into person (name, role) values ('Ann', 'aide'), ('Cy', 'aide');
  insert into shift (person_id, wing_id, starts_at, ends_at)
    select id + 1, id, '2027-03-01 22:00Z', '2027-03-02 07:00Z' from wing order by id;
  insert into departure (shift_id, kind, wing_id, starts_at, ends_at) values
    (1, 'move', 2, '2027-03-02 02:30Z', '2027-03-02 03:00Z'),
    (2, 'break', null, '2027-03-02 02:30Z', '2027-03-02 03:00Z')
  """

test "a break that was planned before reliefs were remembered has none" {
  with_server_after(database.Migrations.steps[..9], [plan_from_before_reliefs], () => {
    rests = admin().get("/shifts/2/departures")
    expect listed(rests, "items") == ["02:30-03:00"] and not rests.contains("relief_id")
    expect admin().delete("/departures/2").status() == 204
    expect listed(admin().get("/shifts/1/departures"), "items") == ["02:30-03:00"]
  })
}

// ## A relief that outlasts its break

test "a stretched relief outlasts its break just if it's still needed" {
  with_server(() => {
    (home, has_gone_home) = (add_oak_and_ash(), each(true, false))
    cys = home.relieve_cy()
    if has_gone_home { _ = mark_absent(home.cy, "02:30") }
    expect correct(admin(), cys.move, "02:30", "07:00").status() == 200

    expect admin().delete("/departures/{cys.rest}").status() == 204
    kept: List<Text> = if has_gone_home { ["02:30-07:00 {cys.move}"] } else { [] }
    expect listed(home.ann.departures(), "items", ["id"]) == kept
    expect report().json_at("is_covered") == "true"
  })
}

test "a relief outlasts its break if the plan's other breaks rely on it" {
  with_server(() => {
    (oak, ash) = (add_wing("Oak", 20), add_wing("Ash", 9))
    for name in ["Ann", "Bob"] { _ = add_worker(name, oak) }
    for name in ["Tia", "Tom"] { _ = add_worker(name, oak, "trainee") }
    _ = (add_worker("Sue", ash, "supervisor"), add_worker("Cy", ash))
    expect proposed()
      == ["Ann 00:00 (Sue to Oak)", "Bob 00:00", "Tia 00:00", "Tom 00:30", "Sue 00:30", "Cy 01:00"]

    anns = take_plan(items_of(admin().get(plan_path()))).int_at("departures.1.id")
    others = departures_except([anns])
    expect admin().delete("/departures/{anns}").status() == 204
    expect all_departures() == others and report().json_at("is_covered") == "true"
  })
}

test "when two breaks are deleted at once, one of the reliefs that a wing needs outlasts them" {
  with_server(() => {
    home = add_oak_and_ash()
    _ = add_worker("Di", home.oak)
    first = home.relieve_cy()
    second = take_plan([item(home.cy.shift, "04:00", "05:00", (home.bob.shift, home.ash))])
    _ = mark_absent(home.cy, "02:30")
    for move in [first.move, second.int_at("departures.0.id")] {
      expect correct(admin(), move, "02:30", "07:00").status() == 200
    }

    rests = [first.rest, second.int_at("departures.1.id")]
    statuses = simulate(only: [], () => {
      tasks.map_index(2, i => admin().delete("/departures/{rests[i]}").status())
    })

    expect statuses == [204, 204] and departure_count() == 2
    expect report().json_at("is_covered") == "true"
  })
}

// ## The whole server

test "the roster outlasts a restart" {
  with_server(() => {
    ann = add_worker("Ann", add_wing("East", 10))
    _ = ann.take_break("03:00", "03:30")
    kill()
    start([])
    expect ann.client.get("/shortages?{night()}").int_at("staff_minutes_short") == 30
  })
}

fn set_up_wing(name: Str) -> Customer {
  wing = add_wing(name, 10)
  (aide, other) = (add_worker("{name} one", wing), add_worker("{name} two", wing))
  for worker in [aide, other] {
    _ = (worker.take_break("01:00", "01:30"), worker.move_to(wing, "02:00", "02:30"))
    _ = mark_absent(worker, "06:00")
  }

  rest = aide.ask("03:00", "03:30")
  expect rest.status() == 201
  expect correct(aide.client, rest.int_at("id"), end: "03:40", only_if_safe: true).status() == 200
  coordinator = add_member("{name} three", "coordinator").client
  planned = item(other.shift, "04:00", "04:45", (aide.shift, wing))
  expect coordinator.post("/break-plan", plan_of([planned])).status() == 201

  // The test copies these requests for the token routes, so it doesn't sign the aide out.
  leaver = add_member("{name} four", "coordinator")
  expect admin().delete("/people/{leaver.id}/token").status() == 204

  _ = coordinator.get("/shortages?{night()}")
  _ = coordinator.get("/break-plan?{night()}&minutes=50")
  _ = coordinator.get("/wings/{wing}/timeline?{night()}")
  Customer {
    people: [coordinator, aide.client],
    refused: [
      (
        aide.client,
        "POST PUT PATCH DELETE /* except /shifts/:id/breaks /shifts/:id/moves /departures/:id",
      ),
      (leaver.client, "/* except /healthz"),
    ],
    never_changes: record_queries(except_own: aide).map(query => ([aide.client], query)),
  }
}

// This finds each route by itself, including any that's added later. There's one home, so everyone
// shares its records, and only the roles are kept apart.
test "an aide can change nothing but their own breaks and moves" {
  set_time_limit(5m)
  access_test.run(with_server, set_up_wing, [:shared("/*")], read_rows: test_db.rows)
}

// The test above only compares the data around a request that can be repeated, and a second shift
// would overlap the first.
test "an aide's request for a shift changes no record, and works when a coordinator sends it" {
  with_server(() => {
    east = add_wing("East", 10)
    (ann, bo) = (add_worker("Ann", east), add_worker("Bo", east))
    expect bo.take_break("01:00", "01:30").status() == 201
    cat = add_member("Cat", "coordinator")
    for person in [ann.id, bo.id] {
      body = times_body("14:00", "22:00").put("person_id", person).put("wing_id", east).finish()
      before = all_records(except_own: ann)
      expect ann.client.post("/shifts", body).status() == 403
      expect all_records(except_own: ann) == before
      expect cat.client.post("/shifts", body).status() == 201
      expect all_records(except_own: ann) != before
    }
  })
}

test "no generated request makes the server panic or fail" (seed: request_search.Seed) {
  set_time_limit(5m)
  request_search.run(with_server, seed, set_up_wing, requests: 150)
}
