// Removing a person for good, through the page.
import test_tabs { BrowserTab, css }
import server/scenarios { becomes_true, wait }
import ./helpers/accounts { invited, signed_in }
import ./helpers/hillside { Team, after_bo_left }
import ./helpers/requests { trips_of }
import ./main { play }
import ./people

with scenarios, test_tabs

const remove_bo = "Remove bo@example.com for good"

fn confirm(tab: BrowserTab) { tab.click(css("dialog button", text: "Remove for good")) }

test "an admin is warned and removes a leaver, and a courier's open map follows" {
  play(() => {
    Team { admin, ann, .. } = after_bo_left()
    (office, her_map) = (admin.open_tab("/people"), ann.open_tab("/"))
    expect office.count(css("button", text: "Remove for good")) == 1
    office.click(remove_bo)
    for warning in ["can't be undone", "good and bad", "may show what they reported"] {
      expect office.has_text(css("dialog"), warning)
    }

    office.click("Cancel")
    wait(5s)
    expect her_map.texts(css(".tag"))[1] == "↑11 ↓4"

    office.click(remove_bo)
    confirm(office)
    expect office.texts(css(".people li small")) == ["admin@example.com", "ann@example.com"]
    expect becomes_true(5s, () => her_map.texts(css(".tag"))[1] == "↑2 ↓?")
  })
}

test "apart from the name, an admin reads the same of someone with trips as of someone with none" {
  play(() => {
    (admin, (_, cy_id)) = (after_bo_left().admin, invited("cy", :dispatcher))
    admin.send(Server.people.set_disabled(cy_id, true))
    [of_bo, of_cy] = ["bo", "cy"].map(name => {
      office = admin.open_tab("/people")
      office.click("Remove {name}@example.com for good")
      question = office.texts(css("dialog")).join("").replace("Remove {name} ", "Remove them ")
      confirm(office)
      expect office.is_visible("{name} has been removed. The times may take a while to follow.")
      question
    }) else never

    expect of_bo == of_cy and of_bo.starts_with("Remove them for good?")
  })
}

test "a confirmation is refused if a dispatcher has enabled the person meanwhile" {
  play(() => {
    office = after_bo_left().admin.open_tab("/people")
    desk = invited("di", :dispatcher).0.open_tab("/people")
    expect not desk.is_visible(remove_bo)
    wait(5s)
    office.click(remove_bo)
    desk.click("Enable bo@example.com")
    wait(each(0s, 5s))  // before and after the admin's list has caught up
    confirm(office)
    expect office.has_text(css("body"), "Only someone who is disabled can be removed.")
    expect trips_of(signed_in("bo")).size == 3
  })
}

test "Enable fails on a screen that still lists someone who has been removed" {
  play(() => {
    Team { admin, bo_id, .. } = after_bo_left()
    desk = invited("di", :dispatcher).0.open_tab("/people")
    admin.send(Server.people.remove(bo_id))
    desk.click("Enable bo@example.com")
    expect desk.has_text(css("body"), "That person has already been removed.")
    expect not desk.is_visible("bo@example.com")
  })
}

test "a leaver's buttons fit a phone" {
  play(() => {
    office = after_bo_left().admin.open_tab("/people")
    office.resize(360, 740)
    expect office.is_visible(remove_bo) and not office.overflows_horizontally(css("html"))
  })
}
