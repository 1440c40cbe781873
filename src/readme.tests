// The example in README.md, step by step. If one changes, change the other.
import test_tabs { css, open_tab, role }
import server/scenarios
import ./helpers/tabs { choose, save, sign_in_by_form, total }
import ./main { play }

test "the README's three trips time two legs, which make a route" with scenarios, test_tabs {
  set_time_limit(2m)
  play(() => {
    tab = open_tab("/")
    sign_in_by_form(tab, "admin", "a-password")
    tab.click("Draw the map")
    for (name, height, below) in [
      ("Depot", 10, ""), ("Bakery", 50, "Depot"), ("Chapel", 90, "Bakery"),
    ] {
      tab.type("Foot to top", "{height}")
      tab.type("Name", name)
      tab.click("Add landmark")
      if not below.is_empty() {
        choose(tab, "New path to", below)
        tab.click("Add path")
      }

      tab.click(role(:button, "New landmark"))
    }

    tab.click("Report")
    for name in ["Depot", "Bakery"] { tab.click(role(:button, name)) }
    save(tab, "4")
    for name in ["Depot", "Bakery", "Chapel"] { tab.click(role(:button, name)) }
    save(tab, "11")
    expect tab.is_visible("Trip saved. It helps to time Bakery → Chapel.")
    for name in ["Bakery", "Chapel"] { tab.click(role(:button, name)) }
    save(tab, "6")

    tab.click("Times")
    expect tab.texts(css("tbody a"))
      == ["Bakery → Chapel", "Bakery → Depot", "Chapel → Bakery", "Depot → Bakery"]
    expect tab.texts(css("tbody td:nth-child(2)"))
      == ["7 min", "No time yet", "No time yet", "5 min"]

    tab.click("Routes")
    choose(tab, "From", "Depot")
    choose(tab, "To", "Chapel")
    expect tab.is_visible("Quickest known route") and total(tab) == ["12 min"]
    tab.click("The way back")
    expect total(tab) == ["No known route yet"]
  })
}
