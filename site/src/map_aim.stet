// Which landmark a press means. The browser's answer won't do: it takes the button that's on top,
// and moves a touch toward whichever button it thinks was meant.
import browser
import page { Rect }
import ../../share/hill { LandmarkId, Spot }
import ./map_spots

// The drawing passes on its presses and clicks. Each landmark's button has its id in
// `data-landmark`. `on.grab` hears a press on a landmark begin, and `on.miss` a click on the
// ground.
pub helper aim(on.pick: LandmarkId, on.grab: LandmarkId, on.miss: Spot) {
  pub var hovered: LandmarkId? = none
  var pressed: LandmarkId? = none

  pub fn hover(event: PointerEvent) { @hovered = landmark_under(event) }

  // This settles which landmark it is, since the click that follows a touch may have been moved. On
  // a near miss, the browser's choice is better than none.
  pub fn press(event: PointerEvent) {
    @pressed = landmark_under(event) else browsers_choice(event)
    @hovered = @pressed
    if event.button == 0 and @pressed is some(id) { on.grab(id) }
  }

  pub fn click(event: PointerEvent) {
    // A key's click has no count and follows no press. It goes to the button that has the focus.
    settled = if event.click_count > 0 { @pressed } else { none }
    if (settled else browsers_choice(event)) is some(id) {
      event.prevent_default()  // It may have been moved to a path's times, which are a link.
      on.pick(id)
    } else if event.target_is_self {
      on.miss(map_spots.spot_at(event.x / event.width, event.y / event.height))
    }
  }
}

// ## Reading the page

// The landmark whose button the browser sent this event to.
fn browsers_choice(event: PointerEvent) -> LandmarkId? {
  id_of(try element_of(event)?.closest("[data-landmark]"))
}

fn landmark_under(event: PointerEvent) -> LandmarkId? {
  drawing = try element_of(event)?.closest(".hill")
  targets = drawing.query_selector_all("[data-landmark]").filter_map(button => {
    name = button.query_selector("span:not(.left-out)")
    Target { id: try id_of(button), button: rect_of(button), name: name.map(rect_of) }
  })

  landmark_at(targets, event.client_x, event.client_y)
}

fn element_of(event: PointerEvent) -> Element? {
  browser.event_of(event.handle)?.target?.as<Element>()
}

fn id_of(button: Element) -> LandmarkId? { button.get_attribute("data-landmark")?.to_int() }

fn rect_of(element: Element) -> Rect {
  box = element.get_bounding_client_rect()
  Rect { x: box.x, y: box.y, width: box.width, height: box.height }
}

// ## The rule

// Where a landmark is in the window. Its button is round, and has its dot in the middle.
data Target { id: LandmarkId, button: Rect, name: Rect? }

// No name covers a dot or another name, so one that's pressed is meant, even in a dot's reach.
fn landmark_at(targets: [Target], x: F64, y: F64) -> LandmarkId? {
  if targets.first_where(it => it.name is some(name) and covers(name, x, y)) is some(named) {
    return named.id
  }

  in_reach = targets.filter(it => from_middle(it.button, x, y) <= it.button.width / 2.0)
  in_reach.min_by(it => from_middle(it.button, x, y))?.id
}

fn covers(box: Rect, x: F64, y: F64) -> Bool {
  box.x <= x <= box.x + box.width and box.y <= y <= box.y + box.height
}

fn from_middle(box: Rect, x: F64, y: F64) -> F64 {
  (dx, dy) = (x - box.x - box.width / 2.0, y - box.y - box.height / 2.0)
  (dx * dx + dy * dy).sqrt()
}
