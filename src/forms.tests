// What all the forms that open over a screen have in common.
import test_tabs { BrowserTab, css }
import server/scenarios { TestClient }
import ./account { worker }
import ./main { play }
import ./reservations { reserved }
import ./stock { stock_up }
import ./birds

with scenarios, test_tabs

fn on_a_phone(user: TestClient, address: Str) -> BrowserTab {
  tab = user.open_tab(address)
  tab.resize(390, 800)
  tab
}

fn tap_beside_the_form(tab: BrowserTab) {
  tab.finger_down(css("dialog"), -8.0, 100.0)
  tab.finger_up()
}

test "a tap beside a fitting's form leaves its order and its ring as they were" {
  play(() => {
    stock_up([(:red, 5), (:yellow, 5), (:green, 5), (:blue, 5)])
    ann = worker("Ann")
    _ = reserved(ann, "RY-GB")
    tab = on_a_phone(ann, "/")
    tab.click("Mark RY-GB as fitted")
    tab.click("The bands went on in another order")
    tab.click("Swap the legs")
    tab.type("Metal ring", "JH-7")
    tap_beside_the_form(tab)
    expect tab.is_visible("GB-RY is on a bird")

    tab.click("Save the bird")
    expect ann.send(Server.birds.list()).map(row => "{row.combination} {row.ring}")
      == ["GB-RY JH-7"]
  })
}
