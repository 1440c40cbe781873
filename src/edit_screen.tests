// Editing the map, through the page.
import test_tabs { css, role }
import server/scenarios { TestClient, wait }
import ../share/hill { Spot }
import ./helpers/accounts { joined, signed_in }
import ./helpers/hillside { bakery, chapel, depot, draw_hillside }
import ./helpers/sample_map { load_sample }
import ./main { play }
import ./map

with scenarios, test_tabs

fn spots(user: TestClient) -> List<Spot> {
  user.send(Server.map.show()).landmarks.map(it => it.spot)
}

test "a dispatcher places a landmark, renames it, slides it and removes it" {
  play(() => {
    dispatcher = signed_in("admin")
    tab = dispatcher.open_tab("/")
    tab.click("Draw the map")
    box = tab.bounding_box(css(".hill"))
    tab.point_at(css(".hill"), box.width * 0.29, box.height * 0.29)
    tab.pointer_down()
    tab.pointer_up()
    tab.type("Name", "Well")
    tab.click("Add landmark")
    expect spots(dispatcher) == [Spot { across: 25, height: 75 }]

    tab.type("Name", "Old Well")
    tab.click("Rename")
    tab.type("Foot to top", "10")
    wait(1s)
    expect tab.texts(css(".pin")) == ["Old Well"]
      and spots(dispatcher) == [Spot { across: 25, height: 10 }]

    tab.click("Remove this landmark")
    tab.click("Remove")
    expect spots(dispatcher).is_empty()
      and tab.is_visible("Add landmark")
      and tab.value("Name") == ""
  })
}

test "a landmark is moved by dragging it, but not by pressing it" {
  play(() => {
    dispatcher = draw_hillside()
    tab = dispatcher.open_tab("/edit")
    tab.click(role(:button, "Chapel"))
    expect tab.address() == "/edit?landmark={chapel}" and not tab.is_visible("Remove this landmark")
    expect spots(dispatcher)[2] == Spot { across: 30, height: 60 }

    box = tab.bounding_box(css(".hill"))
    tab.hover(role(:button, "Chapel"))
    tab.pointer_down()
    tab.point_at(css(".hill"), box.width * 0.5, box.height * 0.29)
    tab.pointer_up()
    wait(1s)
    expect spots(dispatcher)[2] == Spot { across: 50, height: 75 }
  })
}

test "a landmark that's dragged off the map is left at its edge" {
  set_time_limit(2m)
  play(() => {
    tab = load_sample()
    tab.click("Edit map")
    (hill, dot) = (tab.bounding_box(css(".hill")), tab.bounding_box(role(:button, "Bakery")))
    tab.hover(role(:button, "Bakery"))
    tab.pointer_down()
    tab.point_at(css(".hill"), -100.0, dot.y + dot.height / 2.0 - hill.y)
    tab.pointer_up()
    wait(1s)
    saved = signed_in("admin").send(Server.map.show()).landmarks
    expect saved.first_where(it => it.name == "Bakery")?.spot == Spot { across: 0, height: 26 }
  })
}

test "a dispatcher adds a path, and then renames, closes, opens and removes it" {
  play(() => {
    tab = draw_hillside().open_tab("/edit?landmark={depot}")
    tab.click("Add path")
    expect tab.is_visible("Choose the landmark at its other end.")
    tab.type("New path to", "school")
    tab.press("enter")
    tab.type("Kind", "stairs")
    tab.click("Add path")
    expect tab.texts(css(".choices a")) == ["To Bakery", "To School"]
      and tab.value("New path to") == ""

    tab.click("To School")
    expect tab.is_visible("Stairs between Depot and School") and tab.is_visible("Change this path")
    tab.type("Its name, if any", "Short Cut")
    tab.click("Save")
    expect tab.texts(css("h1")) == ["Short Cut"]
    tab.click("Close it for now")
    expect tab.is_visible("This path is closed, so routes avoid it.")
    wait(1s)
    tab.click("Open it again")
    expect not tab.is_visible("This path is closed, so routes avoid it.")

    tab.click("Remove path")
    tab.click("Remove")
    expect tab.address() == "/edit" and tab.count(css(".tag")) == 6
  })
}

test "a name that's taken is explained" {
  play(() => {
    tab = draw_hillside().open_tab("/edit")
    tab.type("Name", "chapel")
    tab.click("Add landmark")
    expect tab.is_visible("Chapel is already on the map.") and tab.value("Name") == "chapel"
  })
}

test "a courier isn't offered the editor" {
  play(() => {
    expect draw_hillside().open_tab("/").is_visible("Edit map")
    tab = joined("ann").open_tab("/edit")
    expect tab.is_visible("Only a dispatcher can edit the map.") and not tab.is_visible("Edit map")
    tab.visit("/paths/{depot}/{bakery}")
    expect tab.is_visible("Flour Lane") and not tab.is_visible("Change this path")
  })
}
