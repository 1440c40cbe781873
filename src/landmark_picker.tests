// Choosing a landmark by typing its name.
import test_tabs { BrowserTab, css }
import server/scenarios
import ../share/hill { Spot }
import ../share/network { PathDetails }
import ./account { joined, signed_in }
import ./landmarks
import ./main { play }
import ./paths
import ./round_form { choose, entered }
import ./sample { load_sample }

with scenarios, test_tabs

fn options(tab: BrowserTab) -> List<Text> { tab.texts(css("[role=option]")) }

test "School and Enter chooses School in each field, though there's an Old School" {
  set_time_limit(3m)
  play(() => {
    load_sample().close()
    admin = signed_in("admin")
    old_school = admin.send(Server.landmarks.add("Old School", Spot { across: 80, height: 68 }))
    admin.send(Server.paths.add(9, old_school, PathDetails { name: "", kind: :alley }))
    tab = joined("ann").open_tab("/")
    typed = each("School", " school ")
    for field in ["From", "To"] {
      choose(tab, field, typed)
      expect tab.value(field) == "School"
    }

    tab.click("Report")
    choose(tab, "Where did you start?", typed)
    expect tab.texts(css(".trail li")) == ["School"]

    tab.click("Round")
    choose(tab, "Start", typed)
    expect tab.value("Start") == "School"
    choose(tab, "Start", "Depot")
    tab.type("Finish", "At another landmark")
    choose(tab, "Finish at", typed)
    expect tab.value("Finish at") == "School"
    tab.type("Finish", "Back at the start")

    tab.type("Add a stop", "Sch")
    expect options(tab) == ["Old School", "School"]
    tab.type("Add a stop", "School")
    expect options(tab) == ["School", "Old School"]
    for name in [typed, "Old"] { choose(tab, "Add a stop", name) }
    expect entered(tab) == ["School", "Old School"]
  })
}
