// What the next person on a phone can find of the last one's trips.
import test_tabs { BrowserTab, css, role }
import server/scenarios { wait }
import ./account { joined, sign_in_by_form }
import ./hillside { report, walk_hillside }
import ./main { play }
import ./map_taps { phone_of }
import ./sample { load_sample }

with scenarios, test_tabs

const minutes_field = "Minutes for the whole trip"

fn trail(tab: BrowserTab) -> List<Text> { tab.texts(css(".trail li")) }

// A walk through the history ends here, and nothing else goes to this screen.
const first_screen = "/account"

// Ann has saved Depot → Fish Market → Clinic on the sample map, and Bo has no trips.
fn anns_phone() -> BrowserTab {
  load_sample().close()
  (ann, _) = (joined("ann"), joined("bo"))
  report(ann, [1, 3, 7], 14)
  phone_of("ann", first_screen)
}

fn hand_to_bo(tab: BrowserTab) {
  tab.click("Sign out")
  sign_in_by_form(tab, "bo", "a-password")
}

// Goes all the way back, and then all the way forward.
fn walk_history(tab: BrowserTab, look: fn()) {
  var steps = 0
  look()
  while tab.address() != first_screen {
    tab.back()
    steps += 1
    look()
  }

  for _ in 0..steps {
    tab.forward()
    look()
  }
}

test "a trip that Ann reports again lasts through her reload, and Bo doesn't find it" {
  set_time_limit(2m)
  play(() => {
    tab = anns_phone()
    tab.click("My trips")
    tab.click("Change Depot → Fish Market → Clinic, 14 min")
    tab.click("Report it again")
    expect trail(tab) == ["Depot", "Fish Market", "Clinic"]
    tab.reload()
    expect trail(tab) == ["Depot", "Fish Market", "Clinic"]
    tab.click("Times")
    hand_to_bo(tab)
    walk_history(tab, () => { expect trail(tab) == [] and not tab.address().has('?') })
  })
}

test "Bo finds neither Ann's search nor the trip that she didn't save" {
  set_time_limit(2m)
  play(() => {
    tab = anns_phone()
    tab.click("My trips")
    tab.type("Search", "Clinic")
    wait(1s)
    tab.click("Report")
    for name in ["Chapel", "School", "Football Pitch"] { tab.click(role(:button, name)) }
    tab.type(minutes_field, "37")
    tab.click("Times")
    hand_to_bo(tab)
    walk_history(tab, () => {
      expect trail(tab) == [] and not tab.address().has('?') and not tab.screen().contains("37")
      if tab.address() == "/trips" { expect tab.value("Search") == "" }
    })
  })
}

test "Ann's own Back and reload keep her trip and her search, and the bar's links start afresh" {
  play(() => {
    tab = walk_hillside().open_tab("/trips")
    tab.type("Search", "Tank")
    wait(1s)
    tab.reload()
    expect tab.value("Search") == "Tank" and tab.count(css("tbody tr")) == 3
    tab.click("Change School → Chapel → Tank, 11 min")
    tab.click("Report it again")
    tab.click("On to School")
    tab.type(minutes_field, "37")
    if each(false, true) {
      tab.reload()
    } else {
      tab.click("Times")
      tab.back()
    }

    expect trail(tab) == ["School", "Chapel", "Tank", "School"] and tab.value(minutes_field) == "37"
    tab.back()
    expect tab.value("Search") == "Tank" and tab.count(css("tbody tr")) == 3

    tab.click("Change School → Chapel → Tank, 11 min")
    tab.click("Report it again")
    expect trail(tab) == ["School", "Chapel", "Tank"] and tab.value(minutes_field) == ""
    tab.click("Times")
    tab.click("Report")
    expect trail(tab) == []
    tab.click("My trips")
    expect tab.value("Search") == "" and tab.count(css("tbody tr")) == 11
  })
}
