import tasks
import test_tabs { css }
import time
import server/scenarios { TestClient, wait }
import ../share/records { Ring }
import ./account { lead, worker }
import ./helpers { fitted, reserved, reserved_codes, reserving, stock_four_colors, stock_of }
import ./main { play }
import ./reservations
import ./stock { ColorStock }

with scenarios

test "fitting uses up a combination's bands once, and keeps it taken" {
  play(() => {
    stock_four_colors()
    ann = worker("Ann")
    id = fitted(ann, "RR-RB")
    expect ann.send(Server.fitting.fit(id, Record {})) fails e and e.kind is :not_found
    expect ann.send(Server.reservations.release(id)) fails e and e.kind is :not_found
    expect stock_of(ann, :red) == ColorStock { color: :red, in_stock: 17, reserved: 0, free: 17 }

    expect ann.send(reserving(["RR-RB"])) fails e and e.message == "A bird already wears RR-RB."
    expect ann.send(reserving(["RG-RB"])) fails e
      and e.message == "RG-RB is too much like RR-RB, which is on a bird."
  })
}

test "only its holder or the lead marks a reservation as fitted" {
  play(() => {
    stock_four_colors()
    fit = Server.fitting.fit(reserved(worker("Ann"), "RY-GB"), Record {})
    expect worker("Bo").send(fit) fails e and e.kind is :forbidden
    lead().send(fit)
    expect reserved_codes().is_empty()
  })
}

test "if the lead releases a reservation as its holder fits it, just one of them succeeds" {
  play(() => {
    stock_four_colors()
    (ann, office) = (worker("Ann"), lead())
    id = reserved(ann, "RR-RB")
    simulate(only: [], () => {
      statuses = tasks.map_index(2, i => {
        if i == 0 {
          return ann.post_call(Server.fitting.fit(id, Record {})).status()
        }

        office.post_call(Server.reservations.release(id)).status()
      })

      expect statuses.sorted() == [200, 404]
      expect stock_of(ann, :red).free == if statuses[0] == 200 { 17 } else { 20 }
    })
  })
}

test "a date can't be later than today on the island, where it's six hours earlier than in UTC" {
  play(() => {
    stock_four_colors()
    ann = worker("Ann")
    fit = Server.fitting.fit(reserved(ann, "RY-GB"), Record {
      banded_on: time.Date.parse("2027-03-02"),
    })

    wait(20h)  // It's now 05:00 on March 2 in UTC.
    expect ann.send(fit) fails e and e.message == "That date hasn't come yet on the island."
    wait(1h)
    ann.send(fit)
  })
}

test "a ring is on one bird, whichever spaces, hyphens or capitals it's pasted with" {
  play(() => {
    stock_four_colors()
    ann = worker("Ann")
    _ = fitted(ann, "GG-RR", Record { ring: "Ñ-1042" })
    id = reserved(ann, "RY-GB")
    for ring in [
      "ñ1042",
      "N\u{303} 1042",
      "Ñ\u{a0}1042",
      "Ñ\u{2011}1042",
      "Ñ–1042",
      "Ñ−1042",
      "Ñ-1042\t",
      "Ñ\u{ad}1042",
    ] {
      expect ann.send(Server.fitting.fit(id, Record { ring: Ring.of(Text(ring)) })) fails e
        and e.message.ends_with("is already on GG-RR.")
    }

    ann.send(Server.fitting.fit(id, Record { ring: "N-1042" }))
  })
}

test "the form says that a ring is on another bird, however it's typed, and keeps the rest"
    with test_tabs {
  play(() => {
    stock_four_colors()
    ann = worker("Ann")
    _ = fitted(ann, "GG-RR", Record { ring: "JH-1042" })
    ann.send(reserving(["RY-GB", "BB-YY"]))
    tab = ann.open_tab("/")
    tab.click("Mark RY-GB as fitted")
    expect tab.value("Banded on") == "2027-03-01"
    tab.type("Metal ring", "jh 1042")
    tab.type("Place", "Crater rim")
    tab.click("Save the bird")
    expect tab.is_visible("Ring jh 1042 is already on GG-RR.")

    tab.type("Metal ring", "JH-1043")
    tab.click("Save the bird")
    expect tab.texts(css(".kit-cards .code")) == ["BB-YY"]

    // The next bird was probably caught in the same net.
    tab.click("Mark BB-YY as fitted")
    expect tab.value("Place") == "Crater rim" and tab.value("Metal ring") == ""
  })
}

test "the lead records a bird from the team's list, in its holder's name" with test_tabs {
  play(() => {
    stock_four_colors()
    _ = reserved(worker("Ann"), "RY-GB")
    tab = lead().open_tab("/reserved")
    tab.click("Mark RY-GB as fitted")
    tab.type("Species", "Common cactus finch")
    tab.click("Save the bird")
    expect tab.is_visible("Nobody has anything reserved.")
    row = copy lead().send(Server.birds.list())[0]
    expect row.fitted_by == "Ann" and row.species == "Common cactus finch"
  })
}
