// What the screens tell a courier about who can learn of their trips.
import test_tabs { css, role }
import server/scenarios
import ./helpers/hillside { walk_hillside }
import ./helpers/tabs { entering, minutes_field, trail }
import ./main { play }

with scenarios, test_tabs

const true_promise = "The app shows your trips to nobody else, but someone who studies the shared times may work them out"

test "Report and My trips say that trips may be worked out from the shared times" {
  play(() => {
    tab = entering(walk_hillside(), ["Depot", "Bakery"])
    expect tab.screen().contains(true_promise)
    tab.click(each("Report", "My trips"))
    expect tab.screen().contains(true_promise)
  })
}

const words_of_secrecy: List<Text> = [
  "only you", "nobody", "no one", "not even", "private", "secret", "anonymous", "confidential",
]

test "no screen promises secrecy in any other words" {
  play(() => {
    tab = entering(walk_hillside(), ["Depot", "Bakery"])
    var said = tab.texts(css("main :is(h1, h2, p, small, li, label)"))
    for link in tab.texts(css("header nav a")).map(name => css("header nav a", text: name))
        + ["Your account"] {
      tab.click(link)
      said.append(tab.texts(css("main :is(h1, h2, p, small, li, label)")))
    }

    promises = said.filter(text => {
      words_of_secrecy.any(word => text.replace(true_promise, "").lower_ascii().contains(word))
    })

    expect promises == []
  })
}

test "both screens lead to one explanation, and reading it keeps a half-entered trip" {
  play(() => {
    tab = walk_hillside().open_tab("/report")
    for name in ["Depot", "Bakery"] { tab.click(role(:button, name)) }
    tab.type(minutes_field, "4")
    tab.click("What others can work out")
    [explanation] = tab.texts(css("dialog")) else never
    for point in [
      "Routes and minutes",
      "When",
      "Sometimes who",
      "runs the server can read everything",
    ] {
      expect explanation.contains(point)
    }

    tab.click("Close")
    expect trail(tab) == ["Depot", "Bakery"]
    expect tab.value(minutes_field) == "4"

    tab.click("My trips")
    tab.click("What others can work out")
    expect tab.texts(css("dialog")) == [explanation]
  })
}
