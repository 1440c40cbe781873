// What the next person on a phone can find of the last one's trips.
import random
import test_tabs { BrowserTab, css, role }
import server/scenarios { becomes_true, wait }
import ./helpers/accounts { invited, joined }
import ./helpers/hillside { chapel, school, tank, walk_hillside }
import ./helpers/requests { report }
import ./helpers/sample_map { load_sample }
import ./helpers/tabs { enter_round, minutes_field, phone_of, sign_in_by_form, trail }
import ./main { play }
import ./people

with scenarios, test_tabs

// A walk through the history ends here, and nothing else goes to this screen.
const first_screen = "/account"

// Ann has saved Depot → Fish Market → Clinic on the sample map, and Bo has no trips.
fn anns_phone() -> BrowserTab {
  load_sample().close()
  (ann, _) = (joined("ann"), joined("bo"))
  report(ann, [1, 3, 7], 14)
  phone_of("ann", first_screen)
}

fn hand_to_bo(tab: BrowserTab) {
  tab.click("Sign out")
  sign_in_by_form(tab, "bo", "a-password")
}

// Goes all the way back, and then all the way forward.
fn walk_history(tab: BrowserTab, look: fn()) {
  var steps = 0
  look()
  while tab.address() != first_screen {
    tab.back()
    steps += 1
    look()
  }

  for _ in 0..steps {
    tab.forward()
    look()
  }
}

test "a trip that Ann reports again lasts through her reload, and Bo doesn't find it" {
  set_time_limit(2m)
  play(() => {
    tab = anns_phone()
    tab.click("My trips")
    tab.click("Change Depot → Fish Market → Clinic, 14 min")
    tab.click("Report it again")
    expect trail(tab) == ["Depot", "Fish Market", "Clinic"]
    tab.reload()
    expect trail(tab) == ["Depot", "Fish Market", "Clinic"]
    tab.click("Times")
    hand_to_bo(tab)
    walk_history(tab, () => { expect trail(tab) == [] and not tab.address().has('?') })
  })
}

test "Bo finds neither Ann's search nor the trip that she didn't save" {
  set_time_limit(2m)
  play(() => {
    tab = anns_phone()
    tab.click("My trips")
    tab.type("Search", "Clinic")
    wait(1s)
    tab.click("Report")
    for name in ["Chapel", "School", "Football Pitch"] { tab.click(role(:button, name)) }
    tab.type(minutes_field, "37")
    tab.click("Times")
    hand_to_bo(tab)
    walk_history(tab, () => {
      expect trail(tab) == [] and not tab.address().has('?') and not tab.screen().contains("37")
      if tab.address() == "/trips" { expect tab.value("Search") == "" }
    })
  })
}

test "Ann's own Back and reload keep her trip and her search, and the bar's links start afresh" {
  play(() => {
    tab = walk_hillside().open_tab("/trips")
    tab.type("Search", "Tank")
    wait(1s)
    tab.reload()
    expect tab.value("Search") == "Tank" and tab.count(css("tbody tr")) == 3
    tab.click("Change School → Chapel → Tank, 11 min")
    tab.click("Report it again")
    tab.click("On to School")
    tab.type(minutes_field, "37")
    if each(false, true) {
      tab.reload()
    } else {
      tab.click("Times")
      tab.back()
    }

    expect trail(tab) == ["School", "Chapel", "Tank", "School"] and tab.value(minutes_field) == "37"
    tab.back()
    expect tab.value("Search") == "Tank" and tab.count(css("tbody tr")) == 3

    tab.click("Change School → Chapel → Tank, 11 min")
    tab.click("Report it again")
    expect trail(tab) == ["School", "Chapel", "Tank"] and tab.value(minutes_field) == ""
    tab.click("Times")
    tab.click("Report")
    expect trail(tab) == []
    tab.click("My trips")
    expect tab.value("Search") == "" and tab.count(css("tbody tr")) == 11
  })
}

// Every way that a courier has to bring a trip onto the screen.
type Doing =
  | report_again
  | tap_in
  | take_idea
  | report_lookup
  | report_part
  | search_trips
  | correct_trip

fn act(tab: BrowserTab, doing: Doing) {
  match doing {
    :report_again | :correct_trip => {
      tab.click("My trips")
      tab.click("Change School → Chapel → Tank, 14 min")
      tab.click(if doing is :report_again { "Report it again" } else { "Correct the minutes" })
    }
    :tap_in => {
      tab.click("Report")
      for name in ["Depot", "Bakery"] { tab.click(role(:button, name)) }
    }
    :take_idea => {
      tab.click("Report")
      tab.click(css(".recent button"))
    }
    :report_lookup => {
      tab.click("Routes")
      for name in ["Bakery", "School"] { tab.click(role(:button, name)) }
      tab.click("Report this trip")
    }
    :report_part => {
      tab.click("Round")
      enter_round(tab, ["Chapel"])
      tab.click("Report this part")
    }
    :search_trips => tab.click("My trips")
  }

  if doing is :search_trips { tab.type("Search", "Tank") } else { tab.type(minutes_field, "37") }
  wait(1s)
}

test "whatever Ann did, each page of her history is just what Bo would see on his own phone" {
  set_time_limit(5m)
  seed = each(0..Doing.all.size)
  play(() => {
    (admin, (ann, anns_id)) = (walk_hillside(), invited("ann"))
    own_phone = joined("bo").open_tab("/")
    own_phone.resize(390, 800)
    report(ann, [school, chapel, tank], 14)
    tab = phone_of("ann", first_screen)

    // Each doing is the last for one seed.
    var dice = random.new(seed), doings = Doing.all.filter(it => Int(it) != seed)
    dice.shuffle(edit doings)
    for doing in doings[..3] {
      act(tab, doing)
      if doing is :correct_trip { tab.click("Cancel") }
      if dice.below(3) == 0 { tab.reload() }
    }

    act(tab, Doing.all[seed])
    if seed % 2 == 1 {
      hand_to_bo(tab)
    } else {
      admin.send(Server.people.set_disabled(anns_id, true))
      expect becomes_true(1m, () => tab.is_visible("Your session has ended."))
      sign_in_by_form(tab, "bo", "a-password")
    }

    walk_history(tab, () => {
      // A lookup on Routes isn't a trip.
      expect tab.address().starts_with("/?from=")
        or tab.address().bytes.all(byte => byte is 'a'..='z' | '/')
      own_phone.visit(tab.address())
      wait(1s)
      expect tab.screen() == own_phone.screen() and tab.title() == own_phone.title()
    })
  })
}

test "an address that an older version left in the history shows no trip and no search" {
  play(() => {
    tab = walk_hillside().open_tab("/report?via={school}&via={chapel}")
    expect tab.is_visible("Where did you start?") and trail(tab) == []
    tab.visit("/trips?search=Tank")
    expect tab.value("Search") == "" and tab.count(css("tbody tr")) == 11
  })
}

test "a trip can be entered and searched for on a phone whose storage is full" {
  play(() => {
    tab = walk_hillside().open_tab("/report")
    tab.set_storage_full(true)
    for name in ["Depot", "Bakery", "Chapel"] { tab.click(role(:button, name)) }
    expect trail(tab) == ["Depot", "Bakery", "Chapel"]
    tab.click("My trips")
    tab.type("Search", "Tank")
    wait(1s)
    expect tab.count(css("tbody tr")) == 3
  })
}
