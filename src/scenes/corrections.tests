// When it's safe to correct a departure. reliefs.tests has a break that's corrected with its
// relief.
import keys
import tasks
import server/scenarios
import ./helpers { admin, at, correct, listed, mark_absent, report, with_server }
import ./homes { EastAndWest, add_east_and_west }

with scenarios, Keys, keys.KeyChecks = helpers.fake_keys()

test "stretching a break over others is unsafe, and cutting it back is safe" {
  with_server(() => {
    EastAndWest { bob, cy, di, .. } = add_east_and_west()
    rest = bob.take_break("02:00", "02:30").int_at("id")
    _ = (cy.take_break("02:30", "03:00"), di.take_break("02:30", "03:00"))
    refused = correct(bob.client, rest, end: "02:40", only_if_safe: true)
    expect refused.status() == 409 and refused.text_at("code") == "unsafe"
    expect report().int_at("staff_minutes_short") == 0

    stretched = correct(bob.client, rest, end: "02:40")
    expect stretched.status() == 200 and listed(stretched, "unsafe_times") == ["02:30-02:40"]
    expect report().int_at("staff_minutes_short") == 10

    cut = correct(bob.client, rest, end: "02:35", only_if_safe: true)
    expect cut.status() == 200 and cut.json_at("unsafe_times") == "[]"
    expect report().int_at("staff_minutes_short") == 5
  })
}

test "a move can safely end only once its wing can spare the helper" {
  with_server(() => {
    EastAndWest { east, ann, bob, .. } = add_east_and_west()
    _ = mark_absent(ann, "01:00", "04:00")
    move = bob.move_to(east, "01:00", "05:00").int_at("id")
    expect correct(bob.client, move, end: "03:00", only_if_safe: true).status() == 409

    cut = correct(bob.client, move, end: "04:00", only_if_safe: true)
    expect cut.status() == 200 and cut.json_at("unsafe_times") == "[]"
    expect listed(correct(bob.client, move, end: "03:00"), "unsafe_times") == ["03:00-04:00"]
    expect report().int_at("staff_minutes_short") == 60
  })
}

test "a correction that's refused for another reason isn't called unsafe" {
  with_server(() => {
    EastAndWest { ann, bob, .. } = add_east_and_west()
    rest = ann.take_break("02:00", "02:30").int_at("id")
    absence = mark_absent(ann, "06:00").int_at("id")
    for end in ["02:20", "02:40"] {
      expect correct(bob.client, rest, end: end, only_if_safe: true).status() == 404
    }

    expect correct(ann.client, absence, end: "06:30", only_if_safe: true).status() == 404
    expect correct(ann.client, rest, end: "01:00", only_if_safe: true).status() == 400
    expect correct(ann.client, rest, end: "07:01", only_if_safe: true).body
      == `{"error":"A shift's breaks, moves and absences have to be inside it."}`
  })
}

test "when a break is stretched just as another is asked for, only one is accepted" {
  with_server(() => {
    EastAndWest { bob, cy, di, .. } = add_east_and_west()
    (_, rest) = (mark_absent(di, "22:00"), bob.take_break("02:00", "02:30").int_at("id"))
    statuses = simulate(only: [], () => tasks.map_index(2, i => {
      reply = if i == 0 {
        correct(bob.client, rest, end: "03:00", only_if_safe: true)
      } else {
        cy.ask("02:30", "03:00")
      }

      reply.status()
    }))

    is_stretched =
      admin().get("/shifts/{bob.shift}/departures").text_at("items.0.ends_at") == at("03:00")
    expect (statuses[0], statuses[1]) == if is_stretched { (200, 409) } else { (409, 201) }
    expect report().int_at("staff_minutes_short") == 0
  })
}

test "when two helpers cut their moves short at once, one of them has to stay" {
  with_server(() => {
    EastAndWest { east, ann, bob, cy, .. } = add_east_and_west()
    _ = mark_absent(ann, "22:00")
    helpers = [bob, cy]
    moves = helpers.map(helper => helper.move_to(east, "22:00", "07:00").int_at("id"))
    statuses = simulate(only: [], () => tasks.map_index(2, i => {
      correct(helpers[i].client, moves[i], end: "03:00", only_if_safe: true).status()
    }))

    expect statuses.sorted() == [200, 409]
    expect report().int_at("staff_minutes_short") == 0
  })
}
