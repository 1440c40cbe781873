// Working the screens in a browser's tab, and reading what they show.
import test_tabs { BrowserTab, css, open_blank_tab, role }
import server/scenarios { TestClient }

pub fn sign_in_by_form(tab: BrowserTab, name: Str, password: Str) {
  tab.type("Email", "{name}@example.com")
  tab.type("Password", password)
  tab.click("Sign in")
}

// Signs someone in on a touch screen of 390 by 800 pixels.
pub fn phone_of(name: Str, address: Str) -> BrowserTab {
  tab = open_blank_tab(browser: "phone")
  tab.add_touch_screen()
  tab.resize(390, 800)
  tab.visit(address)
  sign_in_by_form(tab, name, "a-password")
  tab
}

pub fn choose(tab: BrowserTab, field: Str, name: Str) {
  tab.type(field, name)
  tab.press("enter")
}

// Of a route or a round.
pub fn total(tab: BrowserTab) -> List<Text> { tab.texts(css(".route-total strong")) }

// ## Report

pub const minutes_field = "Minutes for the whole trip"

// Opens Report, and taps these landmarks.
pub fn entering(courier: TestClient, names: [Str]) -> BrowserTab {
  tab = courier.open_tab("/report")
  for name in names { tab.click(role(:button, name)) }
  tab
}

pub fn trail(tab: BrowserTab) -> List<Text> { tab.texts(css(".trail li")) }

pub fn save(tab: BrowserTab, minutes: Str, by_touch: Bool = false) {
  tab.type(minutes_field, minutes)
  if by_touch { tab.tap("Save trip") } else { tab.click("Save trip") }
}

// ## Round

// Begins a round at Depot, in place of any that the tab is showing.
pub fn enter_round(tab: BrowserTab, stops: [Str]) {
  if tab.is_visible("New round") { tab.click("New round") }
  if tab.is_visible("Clear it") { tab.click("Clear it") }
  choose(tab, "Start", "Depot")
  for name in stops { choose(tab, "Add a stop", name) }
}

pub fn set_after(tab: BrowserTab, stop: Str, earlier: Str) {
  tab.type("When to stop at {stop}", "After {earlier}")
}

pub fn finish_at(tab: BrowserTab, name: Str) {
  tab.type("Finish", "At another landmark")
  choose(tab, "Finish at", name)
}

pub fn entered(tab: BrowserTab) -> List<Text> { tab.texts(css(".entered b")) }

pub fn order(tab: BrowserTab) -> Text { tab.texts(css(".part h2")).join(", ") }

pub fn parts(tab: BrowserTab) -> Text {
  times = tab.texts(css(".part > header > b"))
  names = tab.texts(css(".part h2"))
  List.filled_by(times.size, i => "{names[i]} ({times[i].replace(" min", "")})").join(", ")
}

pub fn next_legs(tab: BrowserTab) -> List<Text> { tab.texts(css(".next .legs li > div > span")) }
