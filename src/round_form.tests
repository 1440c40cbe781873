// Entering a round, through the page.
import test_tabs { BrowserTab, css, role }
import server/scenarios { becomes_true }
import ./helpers/accounts { invited, joined }
import ./helpers/hillside { chapel, walk_hillside }
import ./helpers/tabs { choose, enter_round, entered, finish_at, set_after, sign_in_by_form }
import ./main { play }
import ./people

with scenarios, test_tabs

test "a stop that's repeated, or is the start or the finish, is refused with the reason" {
  play(() => {
    tab = walk_hillside().open_tab("/round")
    for name in ["Depot", "Chapel", "Bakery"] { tab.click(role(:button, name)) }
    expect tab.is_visible("Bakery is now a stop.")
    expect tab.value("Start") == "Depot" and tab.value("Finish") == "at_start"
    finish_at(tab, "Tank")
    for name in ["Chapel", "Depot", "Tank"] { choose(tab, "Add a stop", name) }
    expect tab.is_visible("Chapel is already a stop.")
    expect tab.is_visible("Depot is the start, so it can't be a stop too.")
    expect tab.is_visible("Tank is the finish, so it can't be a stop too.")
    choose(tab, each("Start", "Finish at"), "Bakery")
    expect tab.is_visible("Bakery is a stop, so it can't be the start or the finish too.")
    expect entered(tab) == ["Chapel", "Bakery"]
    expect tab.value("Start") == "Depot" and tab.value("Finish at") == "Tank"
  })
}

test "a circle is refused, and dropping a stop frees the one that waited on it" {
  play(() => {
    tab = walk_hillside().open_tab("/round")
    enter_round(tab, ["Bakery", "Chapel", "School"])
    set_after(tab, "Bakery", "Chapel")
    set_after(tab, "Chapel", "School")
    set_after(tab, "School", "Bakery")
    expect tab.is_visible("That would make a circle, in which School waits on itself.")
    expect tab.value("When to stop at School") == ""
    tab.reload()
    expect tab.value("When to stop at Bakery") == "{chapel}"
    tab.click("Drop Chapel")
    expect entered(tab) == ["Bakery", "School"] and tab.value("When to stop at Bakery") == ""
  })
}

test "a round lasts until a new one is started, which has No stairs off again" {
  play(() => {
    tab = walk_hillside().open_tab("/round")
    enter_round(tab, ["Chapel"])
    expect not tab.is_checked("No stairs")
    tab.click("No stairs")
    tab.click("New round")
    tab.click("Cancel")
    tab.click("Times")
    tab.reload()
    tab.click("Round")
    expect entered(tab) == ["Chapel"] and tab.is_checked("No stairs")
    enter_round(tab, [])
    expect entered(tab) == [] and not tab.is_checked("No stairs")
  })
}

test "the next person on a phone has no round, and its courier's is there when they come back" {
  play(() => {
    (_, ann) = (walk_hillside(), joined("ann"))
    tab = ann.open_tab("/round")
    enter_round(tab, ["Chapel"])
    tab.click("Sign out")
    sign_in_by_form(tab, "admin", "a-password")
    tab.click("Round")
    expect tab.is_visible("Plan a round") and tab.value("Start") == ""
    enter_round(tab, ["School"])
    tab.click("Sign out")
    sign_in_by_form(tab, "ann", "a-password")
    tab.click("Round")
    expect entered(tab) == ["Chapel"]
  })
}

test "whoever signs in after a session has ended isn't shown its round" {
  play(() => {
    (admin, (ann, anns_id)) = (walk_hillside(), invited("ann"))
    tab = ann.open_tab("/round")
    enter_round(tab, ["Chapel"])
    admin.send(Server.people.set_disabled(anns_id, true))
    expect becomes_true(1m, () => tab.is_visible("Your session has ended."))
    expect entered(tab) == []
    sign_in_by_form(tab, "admin", "a-password")
    expect tab.is_visible("Plan a round") and entered(tab) == []
  })
}
