// A round's clock times and their two settings, through the page.
import test_tabs { BrowserTab }
import server/scenarios
import ./account { joined, sign_in_by_form }
import ./hillside { walk_hillside }
import ./main { play }
import ./round_form { choose, enter_round }

with scenarios, test_tabs

const door_field = "Minutes at each door"

fn set_clock(tab: BrowserTab, leave_at: Str, door_minutes: Str) {
  choose(tab, "Leave at", leave_at)
  choose(tab, door_field, door_minutes)
}

fn settings(tab: BrowserTab) -> (Text, Text) { (tab.value("Leave at"), tab.value(door_field)) }

test "the settings last as the round does, and a new round starts them afresh" {
  play(() => {
    (_, ann) = (walk_hillside(), joined("ann"))
    tab = ann.open_tab("/round")
    enter_round(tab, ["Chapel"])
    expect settings(tab) == ("", "0")
    set_clock(tab, "14:05", "30")
    tab.reload()
    tab.click("Sign out")
    sign_in_by_form(tab, "admin", "a-password")
    tab.click("Round")
    enter_round(tab, ["Chapel"])
    expect settings(tab) == ("", "0")
    tab.click("Sign out")
    sign_in_by_form(tab, "ann", "a-password")
    tab.click("Round")
    expect settings(tab) == ("14:05", "30")
    enter_round(tab, ["Chapel"])
    expect settings(tab) == ("", "0")
  })
}

test "door minutes that aren't a whole number from 0 to 30 are refused with the reason" {
  play(() => {
    tab = walk_hillside().open_tab("/round")
    enter_round(tab, ["Chapel"])
    set_clock(tab, "09:00", "7")
    tab.type(door_field, each("31", "-1", "2.5", "", "two"))
    tab.press(each("enter", "tab"))
    expect tab.is_visible("Minutes at each door must be a whole number from 0 to 30.")
    expect settings(tab) == ("09:00", "7")
    tab.reload()
    expect settings(tab) == ("09:00", "7")
  })
}
