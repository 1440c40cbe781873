// Choosing a landmark by typing its name.
import random
import test_tabs { BrowserTab, css }
import text_search
import unicode
import server/scenarios
import ../share/hill { LandmarkName, Spot }
import ../share/network { PathDetails }
import ./helpers/accounts { joined, signed_in }
import ./helpers/hillside { bakery, draw_hillside }
import ./helpers/odd_characters { gaps, marks }
import ./helpers/sample_map { load_sample }
import ./helpers/tabs { choose, entered, trail }
import ./landmarks
import ./main { play }
import ./paths

with scenarios, test_tabs

fn options(tab: BrowserTab) -> List<Text> { tab.texts(css("[role=option]")) }

test "School and Enter chooses School in each field, though there's an Old School" {
  set_time_limit(3m)
  play(() => {
    load_sample().close()
    admin = signed_in("admin")
    old_school = admin.send(Server.landmarks.add("Old School", Spot { across: 80, height: 68 }))
    admin.send(Server.paths.add(9, old_school, PathDetails { name: "", kind: :alley }))
    tab = joined("ann").open_tab("/")
    typed = each("School", " school ")
    for field in ["From", "To"] {
      choose(tab, field, typed)
      expect tab.value(field) == "School"
    }

    tab.click("Report")
    choose(tab, "Where did you start?", typed)
    expect trail(tab) == ["School"]

    tab.click("Round")
    choose(tab, "Start", typed)
    expect tab.value("Start") == "School"
    choose(tab, "Start", "Depot")
    tab.type("Finish", "At another landmark")
    choose(tab, "Finish at", typed)
    expect tab.value("Finish at") == "School"
    tab.type("Finish", "Back at the start")

    tab.type("Add a stop", "Sch")
    expect options(tab) == ["Old School", "School"]
    tab.type("Add a stop", "School")
    expect options(tab) == ["School", "Old School"]
    for name in [typed, "Old"] { choose(tab, "Add a stop", name) }
    expect entered(tab) == ["School", "Old School"]
  })
}

// These are in alphabetical order. Most are inside another, at least if accents are ignored.
const nested_names: List<LandmarkName> = [
  "Blue Café", "Bus Stop", "Bus Stop 2", "Cafe", "Café", "Last Bus Stop", "Old School", "School",
  "Stop",
]

// Returns the name with other capitals, extra spaces and invisible characters.
fn retyped(name: Str, seed: Int) -> Text {
  var dice = random.new(seed), typed = ""
  for character in " {name} ".chars {
    if character == ' ' {
      for _ in 0..=dice.below(2) { typed.add(gaps[dice.below(gaps.size)]) }
    } else {
      typed.add(if dice.below(2) == 0 { "{character}" } else { unicode.upper("{character}") })
    }

    if dice.below(6) == 0 { typed.add(marks[dice.below(marks.size)]) }
  }

  typed
}

test "a name that's typed in full comes first and is chosen, whatever else it matches" {
  set_time_limit(5m)
  seed = each(0..6)
  play(() => {
    admin = signed_in("admin")
    var dice = random.new(seed), added = nested_names
    dice.shuffle(edit added)
    for i, name in added {
      _ = admin.send(Server.landmarks.add(name, Spot { across: 10 * i, height: 0 }))
    }

    // The editor suggests neither the landmark itself nor one that it's joined to.
    for id in 2..=4 {
      admin.send(Server.paths.add(1, id, PathDetails { name: "", kind: :alley }))
    }

    tab = admin.open_tab("/")
    for (address, field, suggested) in [
      ("/", "From", added[..]),
      ("/edit?landmark=1", "New path to", added[4..]),
    ] {
      tab.visit(address)
      for name in added {
        typed = if dice.below(2) == 0 { Text(name) } else { retyped(name, dice.below(1_000_000)) }
        tab.type(field, "")
        tab.paste(field, typed)
        in_field = tab.value(field)
        others = nested_names.filter(
          it => it != name and suggested.has(it) and text_search.contains(it, in_field)
        )
        expect options(tab) == ([name] + others).map(it => Text(it))
        tab.press("enter")
        expect tab.value(field) == name
      }
    }
  })
}

test "a second path to a landmark that's named in full is refused, and isn't made to another" {
  play(() => {
    admin = draw_hillside()
    _ = admin.send(Server.landmarks.add("Old School", Spot { across: 90, height: 20 }))
    tab = admin.open_tab("/edit?landmark={bakery}")
    choose(tab, "New path to", "School")
    tab.click("Add path")
    expect tab.has_text(css("main"), "A path already joins Bakery and School.")
    expect tab.texts(css(".choices a")) == ["To Depot", "To Chapel", "To School"]
  })
}
