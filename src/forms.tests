// What all the forms that open over a screen have in common.
import test_tabs { BrowserTab, css }
import server/scenarios { TestClient }
import ./account { lead, worker }
import ./helpers { fitted, register, reserved, sightings_of, stock_four_colors }
import ./history
import ./main { play }
import ./spares

with scenarios, test_tabs

fn on_a_phone(user: TestClient, address: Str) -> BrowserTab {
  tab = user.open_tab(address)
  tab.resize(390, 800)
  tab
}

fn tap_beside_the_form(tab: BrowserTab) {
  tab.finger_down(css("dialog"), -8.0, 100.0)
  tab.finger_up()
}

test "a tap beside a fitting's form leaves its order and its ring as they were" {
  play(() => {
    stock_four_colors(of_each: 5)
    ann = worker("Ann")
    _ = reserved(ann, "RY-GB")
    tab = on_a_phone(ann, "/")
    tab.click("Mark RY-GB as fitted")
    tab.click("The bands went on in another order")
    tab.click("Swap the legs")
    tab.type("Metal ring", "JH-7")
    tap_beside_the_form(tab)
    expect tab.is_visible("GB-RY is on a bird")

    tab.click("Save the bird")
    expect register() == ["GB-RY JH-7 by Ann"]
  })
}

// The screen that has each form, the button that opens it, and one of its fields.
table Form       | screen: Str           | opener: Str                  | field: Str {
  fitting        | "/"                   | "Mark GG-BB as fitted"       | "Remarks"
  team_fitting   | "/reserved"           | "Mark GG-BB as fitted"       | "Remarks"
  sighting       | "/birds/BIRD"         | "Record a sighting of RY-GB" | "Remarks"
  found_sighting | "/lookup?bands=RY-GB" | "Record a sighting of RY-GB" | "Remarks"
  correction     | "/birds/BIRD"         | "Edit"                       | "Remarks"
  delivery       | "/stock"              | "Add bands"                  | "How many"
  count          | "/stock"              | "Recount red"                | "Bands counted"
  more_spares    | "/"                   | "Reserve spares"             | "How many"
  fewer_spares   | "/reserved"           | "Return your red spares"     | "How many"
}

test "each form outlasts a tap and a click outside it, and Cancel or Escape closes it unsaved" {
  set_time_limit(2m)
  (form, is_escaped) = (Form.all[each(0..Form.all.size)], each(true, false))
  play(() => {
    stock_four_colors(of_each: 5)
    user = lead()
    (bird, held) = (fitted(user, "RY-GB"), reserved(user, "GG-BB"))
    user.send(Server.spares.reserve(:red, 2))
    before = all_saved_of(bird, held)

    tab = on_a_phone(user, form.screen.replace("BIRD", bird))
    tab.click(form.opener)
    tab.type(form.field, "3")
    tap_beside_the_form(tab)
    expect tab.count(css("dialog")) == 1
    tab.point_at(css("dialog"), -8.0, 100.0)
    tab.pointer_down()
    tab.pointer_up()
    expect tab.count(css("dialog")) == 1 and tab.value(form.field) == "3"

    if is_escaped { tab.press("escape") } else { tab.click("Cancel") }
    expect tab.count(css("dialog")) == 0 and all_saved_of(bird, held) == before
  })
}

// Every form that's saved leaves a sighting, or an entry in one of these histories.
fn all_saved_of(bird: Str, held: Str) -> List<Int> {
  histories = [
    Server.history.of_bird(bird),
    Server.history.of_bird(held),
    Server.history.of_stock(),
    Server.history.of_spares(),
  ]

  histories.map(call => lead().send(call).size) + [sightings_of(bird).size]
}
