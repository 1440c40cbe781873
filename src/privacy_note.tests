// What the screens tell a courier about who can learn of their trips.
import test_tabs { css }
import server/scenarios
import ./hillside { bakery, depot, walk_hillside }
import ./main { play }

with scenarios, test_tabs

const true_promise = "The app shows your trips to nobody else, but someone who studies the shared times may work them out"

test "Report and My trips say that trips may be worked out from the shared times" {
  play(() => {
    tab = walk_hillside().open_tab(each("/report?via={depot}&via={bakery}", "/report", "/trips"))
    expect tab.screen().contains(true_promise)
  })
}

const words_of_secrecy: List<Text> = [
  "only you", "nobody", "no one", "not even", "private", "secret", "anonymous", "confidential",
]

test "no screen promises secrecy in any other words" {
  play(() => {
    tab = walk_hillside().open_tab("/report?via={depot}&via={bakery}")
    var said = tab.texts(css("main :is(h1, h2, p, small, li, label)"))
    for link in tab.texts(css("header nav a")).map(name => css("header nav a", text: name))
        + ["Your account"] {
      tab.click(link)
      said.append(tab.texts(css("main :is(h1, h2, p, small, li, label)")))
    }

    promises = said.filter(text => {
      words_of_secrecy.any(word => text.replace(true_promise, "").lower_ascii().contains(word))
    })

    expect promises == []
  })
}
