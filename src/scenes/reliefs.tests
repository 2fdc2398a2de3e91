// A planned break and its relief, which is the move that covers it.
import json
import keys
import sql { Sql }
import tasks
import server/db { Schema }
import server/scenarios { Reply }
import ../database
import ./helpers {
  add_wing, add_worker, admin, all_departures, correct, departure_count, departures_except,
  end_shift, item, items_of, listed, mark_absent, plan_path, proposed, report, take_plan,
  with_server, with_server_after,
}
import ./homes { OakElmAndAsh, Relieved, add_oak_and_ash, add_oak_elm_and_ash }

with scenarios, Keys, keys.KeyChecks = helpers.fake_keys()

data Planned { reply: Reply, sams: Relieved, tias: Relieved, cys: Relieved }

// Takes the plan that's proposed for Oak, Elm and Ash. Ann, Bob and Sue rest from 00:00, one after
// another. Then Sue relieves Sam at 01:30, and Ann relieves Tia at 02:00 and Cy at 02:30.
fn take_proposal() -> Planned {
  reply = admin().post("/break-plan", admin().get(plan_path()).body)
  pairs = [3, 5, 7].map(i => Relieved {
    move: reply.int_at("departures.{i}.id"),
    rest: reply.int_at("departures.{i + 1}.id"),
  })

  Planned { reply, sams: pairs[0], tias: pairs[1], cys: pairs[2] }
}

test "a planned break has its relief's id, and no other departure has that field" {
  with_server(() => {
    OakElmAndAsh { ann, bob, sue, sam, tia, cy, .. } = add_oak_elm_and_ash()
    Planned { reply, sams, tias, cys } = take_proposal()
    for (i, worker, pair) in [(4, sam, sams), (6, tia, tias), (8, cy, cys)] {
      expect reply.int_at("departures.{i}.relief_id") == pair.move
      expect worker.departures().json_at("items.0") == reply.json_at("departures.{i}")
    }

    for i in [0, 1, 2, 3, 5, 7] {
      expect not reply.json_at("departures.{i}").contains("relief_id")
    }

    for worker in [ann, bob, sue] { expect not worker.departures().contains("relief_id") }
  })
}

const plan_from_before_reliefs: Sql = """
  insert into wing (name) values ('Oak'), ('Ash');
  insert into person (name, role) values ('Ann', 'aide'), ('Cy', 'aide');
  insert into shift (person_id, wing_id, starts_at, ends_at)
    select id + 1, id, '2027-03-01 22:00Z', '2027-03-02 07:00Z' from wing order by id;
  insert into departure (shift_id, kind, wing_id, starts_at, ends_at) values
    (1, 'move', 2, '2027-03-02 02:30Z', '2027-03-02 03:00Z'),
    (2, 'break', null, '2027-03-02 02:30Z', '2027-03-02 03:00Z')
  """

test "a break that was planned before reliefs were remembered has none" {
  with_server_after(database.Migrations.steps[..9], [plan_from_before_reliefs], () => {
    rests = admin().get("/shifts/2/departures")
    expect listed(rests, "items") == ["02:30-03:00"] and not rests.contains("relief_id")
    expect admin().delete("/departures/2").status() == 204
    expect listed(admin().get("/shifts/1/departures"), "items") == ["02:30-03:00"]
  })
}

// ## Correcting

test "a relief slips with its break, and the night is still covered" {
  with_server(() => {
    OakElmAndAsh { ash, ann, cy, .. } = add_oak_elm_and_ash()
    cys = take_proposal().cys
    others = departures_except([cys.rest, cys.move])
    slipped = correct(admin(), cys.rest, "02:50", "03:20", only_if_safe: true)
    expect slipped.status() == 200 and slipped.json_at("unsafe_times") == "[]"
    expect slipped.int_at("id") == cys.rest and slipped.int_at("relief_id") == cys.move
    expect listed(cy.departures(), "items") == ["02:50-03:20"]
    expect listed(ann.departures(), "items", ["id"])[2] == "02:50-03:20 {cys.move}"
    expect ann.departures().int_at("items.2.wing_id") == ash
    expect departures_except([cys.rest, cys.move]) == others
    expect report().json_at("is_covered") == "true"
  })
}

test "a break can't safely slip to when its helper can't be spared" {
  with_server(() => {
    bob = add_oak_elm_and_ash().bob
    cys = take_proposal().cys
    _ = mark_absent(bob, "03:10")
    before = all_departures()
    refused = correct(admin(), cys.rest, "02:50", "03:20", only_if_safe: true)
    expect refused.status() == 409 and refused.text_at("code") == "unsafe"
    expect all_departures() == before

    slipped = correct(admin(), cys.rest, "02:50", "03:20", only_if_safe: false)
    expect slipped.status() == 200 and listed(slipped, "unsafe_times") == ["03:10-03:20"]
    expect [0, 1, 2].map(i => report().int_at("wings.{i}.staff_minutes_short")) == [10, 0, 0]
  })
}

test "a break can't slip past the end of its helper's shift" {
  with_server(() => {
    ann = add_oak_elm_and_ash().ann
    cys = take_proposal().cys
    end_shift(ann, "03:10")
    before = all_departures()
    refused = correct(admin(), cys.rest, "02:50", "03:20", only_if_safe: each(false, true))
    expect refused.status() == 409
    expect refused.body == correct(admin(), cys.move, "02:50", "03:20").body
    expect all_departures() == before
  })
}

test "a relief that's corrected by itself gets both times back from its break's next correction" {
  with_server(() => {
    OakElmAndAsh { ann, cy, .. } = add_oak_elm_and_ash()
    cys = take_proposal().cys
    expect correct(admin(), cys.move, "02:30", "03:15").status() == 200
    expect listed(cy.departures(), "items", ["relief_id"]) == ["02:30-03:00 {cys.move}"]

    start = each("02:35", "02:30")
    expect correct(admin(), cys.rest, start, only_if_safe: true).status() == 200
    expect listed(cy.departures(), "items") == ["{start}-03:00"]
    expect listed(ann.departures(), "items")[2] == "{start}-03:00"
  })
}

test "a relief that slips doesn't become the helper's last move" {
  with_server(() => {
    OakElmAndAsh { oak, ann, .. } = add_oak_elm_and_ash()
    cys = take_proposal().cys
    _ = ann.move_to(oak, "03:10", "03:30")
    expect listed(correct(admin(), cys.rest, "02:50", "03:20"), "unsafe_times") == ["03:10-03:20"]
    expect listed(report(), "wings.2.periods") == ["03:10-03:20"]
  })
}

test "an aide's correction of their break leaves the helper's move, and is judged without it" {
  with_server(() => {
    OakElmAndAsh { ann, cy, .. } = add_oak_elm_and_ash()
    cys = take_proposal().cys
    end_shift(ann, "03:10")
    others = departures_except([cys.rest])
    expect correct(ann.client, cys.rest, "02:35", "03:00").status() == 404
    expect correct(cy.client, cys.rest, "02:50", "03:20", only_if_safe: true).text_at("code")
      == "unsafe"

    slipped = correct(cy.client, cys.rest, "02:50", "03:20")
    expect listed(slipped, "unsafe_times") == ["03:00-03:20"]
    expect slipped.int_at("relief_id") == cys.move and departures_except([cys.rest]) == others
  })
}

test "when a break slips just as its helper's colleague asks for one, only one is accepted" {
  with_server(() => {
    OakElmAndAsh { ann, bob, cy, .. } = add_oak_elm_and_ash()
    cys = take_proposal().cys
    statuses = simulate(only: [], () => tasks.map_index(2, i => {
      if i == 1 { return bob.ask("03:00", "03:30").status() }
      correct(admin(), cys.rest, "02:50", "03:20", only_if_safe: true).status()
    }))

    rest = listed(cy.departures(), "items")[0]
    expect (statuses[0], statuses[1]) == if rest == "02:50-03:20" { (200, 409) } else { (409, 201) }
    expect listed(ann.departures(), "items")[2] == rest
    expect report().json_at("is_covered") == "true"
  })
}

test "a break can slip just as its relief is deleted" {
  with_server(() => {
    cy = add_oak_elm_and_ash().cy
    cys = take_proposal().cys
    statuses = simulate(only: [], () => tasks.map_index(2, i => {
      if i == 1 { return admin().delete("/departures/{cys.move}").status() }
      correct(admin(), cys.rest, "02:50", "03:20").status()
    }))

    expect statuses == [200, 204] and departure_count() == 8
    expect listed(cy.departures(), "items") == ["02:50-03:20"]
    expect not cy.departures().contains("relief_id")
  })
}

test "changing a shift's wing doesn't redirect its relief" {
  with_server(() => {
    home = add_oak_and_ash()
    _ = home.relieve_cy()
    for (shift, wing) in [(home.cy.shift, home.oak), (home.bob.shift, home.ash)] {
      body = json.object().put("wing_id", wing).finish()
      expect admin().patch("/shifts/{shift}", body).status() == 200
    }

    expect listed(home.ann.departures(), "items", ["wing_id"]) == ["02:30-03:00 {home.ash}"]
    expect listed(report(), "wings.0.periods", ["staff_minutes_short"]) == ["02:30-03:00 30"]
    expect listed(report(), "wings.1.periods").is_empty()
  })
}

// ## Deleting

test "a break outlasts its relief, and doesn't adopt another move at the same time" {
  with_server(() => {
    OakElmAndAsh { ash, ann, bob, cy, .. } = add_oak_elm_and_ash()
    cys = take_proposal().cys
    expect each(admin(), ann.client).delete("/departures/{cys.move}").status() == 204
    expect listed(cy.departures(), "items") == ["02:30-03:00"]
    expect not cy.departures().contains("relief_id")
    expect report().int_at("wings.2.staff_minutes_short") == 30

    expect bob.move_to(ash, "02:30", "03:00").status() == 201
    expect admin().delete("/departures/{cys.rest}").status() == 204
    expect listed(bob.departures(), "items", ["kind"]) == ["00:30-01:00 break", "02:30-03:00 move"]
  })
}

test "deleting a break deletes its relief, and nothing else" {
  with_server(() => {
    _ = add_oak_elm_and_ash()
    cys = take_proposal().cys
    others = departures_except([cys.rest, cys.move])
    expect admin().delete("/departures/{cys.rest}").status() == 204
    expect all_departures() == others and others.size == 7
    expect proposed() == ["Cy 02:30 (Ann to Ash)"]
  })
}

test "deleting a shift deletes its breaks' reliefs, but not the breaks that it relieves" {
  with_server(() => {
    OakElmAndAsh { ann, sam, tia, cy, .. } = add_oak_elm_and_ash()
    sams = take_proposal().sams
    others = departures_except([sams.rest, sams.move])
    expect admin().delete("/shifts/{sam.shift}").status() == 204
    expect all_departures() == others

    expect admin().delete("/shifts/{ann.shift}").status() == 204
    for worker in [tia, cy] {
      expect worker.departures().text_at("items.0.kind") == "break"
      expect not worker.departures().contains("relief_id")
    }
  })
}

test "an aide who deletes their break doesn't delete the helper's move" {
  with_server(() => {
    OakElmAndAsh { ann, cy, .. } = add_oak_elm_and_ash()
    cys = take_proposal().cys
    others = departures_except([cys.rest])
    expect ann.client.delete("/departures/{cys.rest}").status() == 404
    expect cy.client.delete("/departures/{cys.rest}").status() == 204
    expect all_departures() == others
  })
}

test "a stretched relief outlasts its break just if it's still needed" {
  with_server(() => {
    (home, has_gone_home) = (add_oak_and_ash(), each(true, false))
    cys = home.relieve_cy()
    if has_gone_home { _ = mark_absent(home.cy, "02:30") }
    expect correct(admin(), cys.move, "02:30", "07:00").status() == 200

    expect admin().delete("/departures/{cys.rest}").status() == 204
    kept: List<Text> = if has_gone_home { ["02:30-07:00 {cys.move}"] } else { [] }
    expect listed(home.ann.departures(), "items", ["id"]) == kept
    expect report().json_at("is_covered") == "true"
  })
}

test "a relief outlasts its break if the plan's other breaks rely on it" {
  with_server(() => {
    (oak, ash) = (add_wing("Oak", 20), add_wing("Ash", 9))
    for name in ["Ann", "Bob"] { _ = add_worker(name, oak) }
    for name in ["Tia", "Tom"] { _ = add_worker(name, oak, "trainee") }
    _ = (add_worker("Sue", ash, "supervisor"), add_worker("Cy", ash))
    expect proposed()
      == ["Ann 00:00 (Sue to Oak)", "Bob 00:00", "Tia 00:00", "Tom 00:30", "Sue 00:30", "Cy 01:00"]

    anns = take_plan(items_of(admin().get(plan_path()))).int_at("departures.1.id")
    others = departures_except([anns])
    expect admin().delete("/departures/{anns}").status() == 204
    expect all_departures() == others and report().json_at("is_covered") == "true"
  })
}

test "a relief outlasts its break if its wing's need isn't known" {
  with_server(() => {
    home = add_oak_and_ash()
    cys = home.relieve_cy()
    beds = admin().get("/wings/{home.ash}/bed-counts").int_at("items.0.id")
    expect admin().delete("/bed-counts/{beds}").status() == 204

    expect admin().delete("/departures/{cys.rest}").status() == 204
    expect listed(home.ann.departures(), "items", ["id"]) == ["02:30-03:00 {cys.move}"]
    expect report().int_at("minutes_unchecked") == 540
    expect report().int_at("staff_minutes_short") == 0
  })
}

test "when two breaks are deleted at once, one of the reliefs that a wing needs outlasts them" {
  with_server(() => {
    home = add_oak_and_ash()
    _ = add_worker("Di", home.oak)
    first = home.relieve_cy()
    second = take_plan([item(home.cy.shift, "04:00", "05:00", (home.bob.shift, home.ash))])
    _ = mark_absent(home.cy, "02:30")
    for move in [first.move, second.int_at("departures.0.id")] {
      expect correct(admin(), move, "02:30", "07:00").status() == 200
    }

    rests = [first.rest, second.int_at("departures.1.id")]
    statuses = simulate(only: [], () => {
      tasks.map_index(2, i => admin().delete("/departures/{rests[i]}").status())
    })

    expect statuses == [204, 204] and departure_count() == 2
    expect report().json_at("is_covered") == "true"
  })
}
