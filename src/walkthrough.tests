// README.md's example, step by step. If a code or a figure changes here, change it there too.
import test_tabs { css, open_tab }
import server/scenarios
import ./account { lead }
import ./main { play }

test "a lead adds bands, reserves a proposal and fits it, and anyone finds that bird"
    with scenarios, test_tabs {
  play(() => {
    tab = lead().open_tab("/")
    tab.click("Stock")
    for color in ["Red", "Yellow", "Green", "Blue"] {
      tab.click("Add bands")
      tab.type("Color", color)
      tab.type("How many", "10")
      tab.click("Add to the stock")
    }

    expect tab.texts(css(".stats dd"))[..3] == ["40", "0", "10 birds"]

    tab.click("My kit")
    expect tab.texts(css(".proposals .code"))[..3] == ["RY-GB", "RG-YB", "RB-YG"]
    tab.click("Reserve RY-GB")
    expect tab.texts(css(".kit-cards .code")) == ["RY-GB"]
    tab.click("Stock")
    expect tab.texts(css(".stats dd"))[..2] == ["36", "4"]

    tab.click("My kit")
    tab.click("Mark RY-GB as fitted")
    tab.type("Species", "Medium ground finch")
    tab.type("Metal ring", "JH-1")
    tab.click("Save the bird")
    expect tab.is_visible("RY-GB has been saved as fitted.")
    tab.click("Stock")
    expect tab.texts(css("td.in-stock .figure")) == ["9", "9", "9", "9"]
    expect tab.texts(css(".stats dd"))[..2] == ["36", "0"]

    tab.click("Look up")
    for looker in [tab, open_tab("/lookup", browser: "phone")] {
      looker.type("Or type the code", "R?-GB")
      expect looker.is_visible("One match") and looker.texts(css(".matches .code")) == ["RY-GB"]
      expect looker.texts(css(".matches strong")) == ["Medium ground finch"]
      expect looker.has_text(css(".matches .details"), "Ring JH-1")
    }
  })
}
