// Which landmark a pointer is on. The browser's answer won't do: it takes the button that's on top,
// and moves a touch toward whichever button it thinks was meant.
import page { Rect }
import ../../share/hill { LandmarkId }

// Where a landmark is in the window. Its button is round, and has its dot in the middle.
pub data Target { id: LandmarkId, button: Rect, name: Rect? }

// No name covers a dot or another name, so one that's pressed is meant, even in a dot's reach.
pub fn landmark_at(targets: [Target], x: F64, y: F64) -> LandmarkId? {
  if targets.first_where(it => it.name is some(name) and covers(name, x, y)) is some(named) {
    return named.id
  }

  in_reach = targets.filter(it => from_middle(it.button, x, y) <= it.button.width / 2.0)
  in_reach.min_by(it => from_middle(it.button, x, y))?.id
}

fn covers(box: Rect, x: F64, y: F64) -> Bool {
  box.x <= x <= box.x + box.width and box.y <= y <= box.y + box.height
}

fn from_middle(box: Rect, x: F64, y: F64) -> F64 {
  (dx, dy) = (x - box.x - box.width / 2.0, y - box.y - box.height / 2.0)
  (dx * dx + dy * dy).sqrt()
}
