// Proposing and taking a plan of the night's breaks.
import keys
import tasks
import server/scenarios { anonymous, wait }
import ./helpers {
  Worker, add_member, add_shift, add_worker, admin, at, departure_count, end_shift, is_refusal,
  item, items_of, lines_of, listed, mark_absent, plan_of, plan_path, proposed, report, take_plan,
  terms, times_body, with_server,
}
import ./homes { OakAndAsh, OakElmAndAsh, add_oak_and_ash, add_oak_elm_and_ash }

with scenarios, Keys, keys.KeyChecks = helpers.fake_keys()

// ## Proposing a plan

const first_five: List<Text> = [
  "Ann 00:00",
  "Bob 00:30",
  "Sue 01:00",
  "Sam 01:30 (Sue to Elm)",
  "Tia 02:00 (Ann to Elm)",
]

test "everyone on a tight night gets a break, and the night is still covered" {
  with_server(() => {
    ann = add_oak_elm_and_ash().ann
    plan = ann.client.get(plan_path())
    expect lines_of(plan) == first_five + ["Cy 02:30 (Ann to Ash)"]
    expect plan.json_at("breaks.5")
      == `{"shift_id":6,"name":"Cy","starts_at":"2027-03-02T02:30:00Z",`
        + `"ends_at":"2027-03-02T03:00:00Z","relief":{"shift_id":1,"name":"Ann","wing_id":3}}`
    expect ann.client.post("/break-plan", plan_of(items_of(plan))).status() == 403
    expect departure_count() == 0

    taken = admin().post("/break-plan", each(plan_of(items_of(plan)), copy plan.body))
    expect taken.status() == 201 and taken.int_at("departures.size") == 9
    expect report().json_at("is_covered") == "true"
    expect ann.client.get(plan_path()).body == `{"breaks":[],"unplaced":[]}`
  })
}

test "a short window leaves people with no cover, or with no time" {
  with_server(() => {
    _ = add_oak_elm_and_ash()
    expect proposed("00:00", "02:30") == first_five + ["Cy no_cover"]
    expect admin().get(plan_path("00:00", "02:30")).json_at("unplaced")
      == `[{"shift_id":6,"name":"Cy","reason":"no_cover"}]`
    expect proposed("22:00", "00:00")
      == ["Ann 23:00", "Bob 23:30", "Sue no_cover", "Sam no_cover", "Tia no_cover", "Cy no_cover"]
    expect proposed("22:00", "23:29")
      == ["Ann", "Bob", "Sue", "Sam", "Tia", "Cy"].map(name => "{name} no_time")
  })
}

test "a break outside the window counts, but a shorter one or an absence doesn't" {
  with_server(() => {
    OakElmAndAsh { ann, bob, sue, .. } = add_oak_elm_and_ash()
    _ = (ann.take_break("22:30", "23:00"), bob.take_break("00:00", "00:15"))
    _ = mark_absent(sue, "04:00", "05:00")
    expect proposed() == [
      "Bob 00:15",
      "Sue 00:45",
      "Sam 01:15 (Sue to Elm)",
      "Tia 01:45 (Ann to Elm)",
      "Cy 02:15 (Ann to Ash)",
    ]
  })
}

test "two shorter breaks that meet don't count as one" {
  with_server(() => {
    OakAndAsh { ann, bob, .. } = add_oak_and_ash()
    _ = (ann.take_break("23:00", "23:15"), ann.take_break("23:15", "23:30"))
    _ = bob.take_break("22:30", "23:00")
    expect proposed() == ["Ann 00:00", "Sue 00:30", "Cy 01:00 (Ann to Ash)"]
  })
}

test "a shift that ends early goes first unless it's too short, and no aide relieves a supervisor" {
  with_server(() => {
    end_shift(add_oak_elm_and_ash(sues_grade: "aide").cy, "03:00")
    expect proposed() == [
      "Cy 00:00 (Ann to Ash)",
      "Ann 00:30",
      "Bob 01:00",
      "Sue 01:30",
      "Tia 02:00 (Ann to Elm)",
      "Sam no_cover",
    ]
    expect lines_of(admin().get("{plan_path()}&min_shift_minutes=300")) == proposed()
    expect lines_of(admin().get("{plan_path()}&min_shift_minutes=301"))
      == ["Ann 00:00", "Bob 00:30", "Sue 01:00", "Tia 01:30 (Ann to Elm)", "Sam no_cover"]
  })
}

test "a helper isn't given a break while they're relieving someone" {
  with_server(() => {
    OakElmAndAsh { oak, ash, ann, bob, cy, .. } = add_oak_elm_and_ash()
    _ = add_worker("Di", oak)
    end_shift(cy, "06:00")
    expect proposed("00:00", "00:30")
      == ["Cy 00:00 (Ann to Ash)", "Bob 00:00"]
        + ["Ann", "Sue", "Sam", "Tia", "Di"].map(name => "{name} no_cover")
    expect take_plan([
      item(cy.shift, "00:00", "00:30", (ann.shift, ash)),
      item(ann.shift, "00:00", "00:30", (bob.shift, ash)),
    ]).status() == 400
  })
}

test "someone waits for a colleague to arrive rather than be relieved" {
  with_server(() => {
    (ash, di) = (add_oak_elm_and_ash().ash, add_member("Di").id)
    _ = (admin().post("/people/{di}/qualifications", terms("aide")), add_shift(di, ash, "03:00"))
    expect proposed() == first_five + ["Cy 03:00", "Di 04:00"]
  })
}

test "a plan needs a window of up to 24 hours, and a length" {
  with_server(() => {
    from = "from=2027-04-01T00:00:00Z"
    day = "{from}&to=2027-04-02T00:00:00Z"
    expect admin().get("/break-plan?{day}&minutes=1").status() == 200
    expect anonymous().get("/break-plan?{day}&minutes=1").status() == 401
    for (query, field) in [
      ("{from}&minutes=30", "to"),
      ("to=2027-04-02T00:00:00Z&minutes=30", "from"),
      ("{from}&to=2027-04-02T00:01:00Z&minutes=30", "to"),
      ("{from}&to=2027-04-01T00:00:00Z&minutes=30", "to"),
      ("{day}", "minutes"),
      ("{day}&minutes=0", "minutes"),
      ("{day}&minutes=30&min_shift_minutes=-1", "min_shift_minutes"),
    ] {
      reply = admin().get("/break-plan?{query}")
      expect reply.status() == 400 and reply.text_at("field") == field
    }
  })
}

test "four hours into the night, a plan starts from now" {
  with_server(() => {
    ann = add_oak_and_ash().ann
    wait(17h + 40s)
    expect proposed("22:00", "07:00")
      == ["Ann 02:00", "Bob 02:30", "Sue 03:00", "Cy 03:30 (Ann to Ash)"]
    over = admin().get(plan_path("22:00", each("02:00", "23:00")))
    expect over.status() == 409 and over.text_at("code") == "window_over"
    expect proposed("22:00", "02:01") == ["Ann", "Bob", "Sue", "Cy"].map(name => "{name} no_time")

    // A window that's too long or backward is judged as it was sent.
    for window in [
      "from={at("22:00")}&to=2027-03-02T23:00:00Z",
      "from=2027-02-01T00:00:00Z&to={at("22:00")}",
      "from={at("23:00")}&to={at("22:00")}",
    ] {
      expect admin().get("/break-plan?{window}&minutes=30").status() == 400
    }

    expect take_plan([item(ann.shift, "23:00", "23:30")]).status() == 201
  })
}

// ## Taking a plan

test "a coordinator takes a plan of any times and lengths, and gets ordinary departures" {
  with_server(() => {
    OakElmAndAsh { ash, ann, bob, cy, .. } = add_oak_elm_and_ash()
    items = [item(cy.shift, "06:15", "07:00", (ann.shift, ash)), item(bob.shift, "22:00", "22:05")]
    expect ann.client.post("/break-plan", plan_of(items)).status() == 403
    expect take_plan([]).status() == 201 and take_plan([]).body == `{"departures":[]}`
    expect departure_count() == 0

    taken = take_plan(items)
    expect taken.status() == 201
      and listed(taken, "departures", ["kind", "shift_id"]) == [
        "06:15-07:00 move {ann.shift}",
        "06:15-07:00 break {cy.shift}",
        "22:00-22:05 break {bob.shift}",
      ]
    expect taken.int_at("departures.0.wing_id") == ash
    expect admin().get("/shifts/{ann.shift}/departures").json_at("items.0")
      == taken.json_at("departures.0")
    expect ann.client.delete("/departures/{taken.int_at("departures.0.id")}").status() == 204
    expect report().int_at("staff_minutes_short") == 45
  })
}

test "a plan that gives someone two things at once gets 400, whatever else is wrong with it" {
  with_server(() => {
    OakElmAndAsh { oak, elm, ash, ann, bob, tia, cy, .. } = add_oak_elm_and_ash()
    anns_next = add_shift(ann.id, oak, "07:00", "11:00").int_at("id")
    relieved = item(cy.shift, "00:00", "00:30", (ann.shift, ash))
    for second in [
      item(ann.shift, "00:00", "00:30", (bob.shift, ash)),
      item(tia.shift, "00:29", "01:00", (ann.shift, elm)),
      item(cy.shift, "23:00", "00:01"),
      item(bob.shift, "02:00", "02:30", (bob.shift, oak)),
      item(ann.shift, "02:00", "02:30", (anns_next, oak)),
    ] {
      expect take_plan([item(99, "03:00", "03:30"), copy relieved, copy second]).status() == 400
    }

    expect departure_count() == 0
    expect take_plan([relieved, item(ann.shift, "00:30", "01:00")]).status() == 201
  })
}

test "the first item that fails decides, and nothing is recorded" {
  with_server(() => {
    OakElmAndAsh { elm, ash, ann, bob, sam, cy, .. } = add_oak_elm_and_ash()
    rest = item(ann.shift, "00:00", "00:30")
    failing = [
      (item(ann.shift, "01:00", "01:30", (cy.shift, elm)), "has_break", ann.shift),
      (item(bob.shift, "00:29", "01:00"), "unsafe", bob.shift),
      (item(bob.shift, "02:00", "02:30", (cy.shift, elm)), "unsafe", bob.shift),
      (item(sam.shift, "03:00", "03:30", (bob.shift, elm)), "unsafe", sam.shift),
    ]
    for (bad, code, shift) in failing {
      expect is_refusal(take_plan([copy rest, copy bad, item(99, "05:00", "05:30")]), code, shift)
      expect take_plan([copy rest, item(99, "05:00", "05:30"), copy bad]).status() == 404
    }

    expect departure_count() == 0
    expect take_plan([rest, item(ann.shift, "01:00", "01:31")]).status() == 201
    expect is_refusal(take_plan([item(ann.shift, "04:00", "04:31")]), "has_break", ann.shift)

    // Neither an absence nor a move is a break.
    _ = (mark_absent(bob, "06:00"), bob.move_to(ash, "05:00", "06:00"))
    expect take_plan([item(bob.shift, "04:00", "04:30")]).status() == 201
  })
}

test "anything else in a plan is refused as a single move or break is" {
  with_server(() => {
    OakElmAndAsh { oak, ash, ann, bob, sue, cy, .. } = add_oak_elm_and_ash()
    nobody = Worker { ..copy ann, shift: 99 }
    _ = admin().patch("/shifts/{bob.shift}", times_body("22:00", "06:00").finish())
    for _ in 0..99 { _ = sue.move_to(oak, "22:00", "22:01") }
    last_with_room = item(sue.shift, "23:00", "23:10")
    unsafe = item(cy.shift, "04:00", "05:00")
    refused = [
      item(99, "01:00", "01:30"),
      item(cy.shift, "01:00", "01:30", (99, ash)),
      item(cy.shift, "01:00", "01:30", (ann.shift, 99)),
      item(ann.shift, "01:30", "01:00"),
      item(ann.shift, "06:45", "07:15"),
      item(cy.shift, "05:45", "06:15", (bob.shift, ash)),
      item(sue.shift, "01:00", "01:30"),
      item(cy.shift, "01:00", "01:30", (sue.shift, ash)),
    ].map(bad => take_plan([copy last_with_room, copy bad, copy unsafe]))
    expect departure_count() == 99

    expect take_plan([last_with_room]).status() == 201
    singles = [
      nobody.ask("01:00", "01:30"),
      nobody.ask("01:00", "01:30", ash),
      ann.ask("01:00", "01:30", 99),
      ann.ask("01:30", "01:00"),
      ann.ask("06:45", "07:15"),
      bob.ask("05:45", "06:15", ash),
      sue.ask("01:00", "01:30"),
      sue.ask("01:00", "01:30", ash),
    ]
    expect singles.map(reply => reply.status()) == [404, 404, 404, 400, 409, 409, 409, 409]
    for i, single in singles {
      expect refused[i].status() == single.status() and refused[i].body == single.body
    }
  })
}

test "when two plans and a single break all need the one spare person, only one is accepted" {
  with_server(() => {
    OakElmAndAsh { elm, ash, ann, bob, sue, sam, tia, cy, .. } = add_oak_elm_and_ash()
    plans = [
      [item(ann.shift, "23:00", "23:30"), item(cy.shift, "02:00", "02:30", (ann.shift, ash))],
      [
        item(tia.shift, "01:00", "01:30", (bob.shift, elm)),
        item(sam.shift, "02:29", "03:00", (sue.shift, elm)),
      ],
    ]
    statuses = simulate(only: [], () => tasks.map_index(3, i => {
      reply = if i < 2 { take_plan(plans[i]) } else { bob.ask("02:15", "02:45") }
      reply.status()
    }))

    expect statuses.sorted() == [201, 409, 409]
    expect departure_count()
      == if statuses[0] == 201 { 3 } else if statuses[1] == 201 { 4 } else { 1 }
    expect report().json_at("is_covered") == "true"
  })
}

test "a plan that has stopped being safe is refused whole, and accepted without that item" {
  with_server(() => {
    OakElmAndAsh { bob, cy, .. } = add_oak_elm_and_ash()
    items = items_of(admin().get(plan_path()))
    _ = mark_absent(bob, "02:30")
    expect is_refusal(take_plan(items), "unsafe", cy.shift) and departure_count() == 1
    expect take_plan(items[..5]).status() == 201
  })
}

test "when a plan is taken twice at once, it's recorded once" {
  with_server(() => {
    ann = add_oak_elm_and_ash().ann
    items = items_of(admin().get(plan_path()))
    replies = simulate(only: [], () => tasks.map_index(2, _ => take_plan(items)))
      .sorted_by(reply => reply.status())
    expect replies[0].status() == 201 and is_refusal(replies[1], "has_break", ann.shift)
    expect departure_count() == 9
  })
}

test "a plan is recorded whole and once, even if a reply is lost and it's sent again" {
  with_server(() => {
    _ = add_oak_elm_and_ash()
    body = admin().get(plan_path()).body
    coordinator = admin().with_header("idempotency-key", "k")
    _ = simulate(only: [:lost_reply], () => coordinator.post("/break-plan", body))
    expect departure_count() is 0 | 9
    expect coordinator.post("/break-plan", body).status() == 201 and departure_count() == 9
  })
}
