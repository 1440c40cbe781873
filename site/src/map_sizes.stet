// Measuring the drawing and its labels, as the browser has laid them out.
import browser
import ../../share/network { Network }
import ./map_labels { Extent, Focus, Sizes }

// Each label's element has the label's id in `data-label`. They're measured again whenever the
// drawing is resized, or what it shows changes.
pub helper measured(network: Network, focus: Focus) {
  pub var sizes = Sizes {}
  var drawing: HTMLElement? = none

  pub fn watch(element: HTMLElement) {
    @drawing = element
    ResizeObserver(_ => measure()).observe(element)
  }

  task measure_new_labels {
    restart on network, focus

    await next_draw()
    measure()
  }

  fn measure() {
    if @drawing is some(element) { @sizes = sizes_in(element) }
  }
}

fn sizes_in(drawing: HTMLElement) -> Sizes {
  var labels = Map<Text, Extent>()
  for found in drawing.query_selector_all("[data-label]") {
    if found.get_attribute("data-label") is some(id) and found.as<HTMLElement>() is some(element) {
      labels[id] = extent_of(element)
    }
  }

  pin_width = drawing.query_selector(".pin")?.as<HTMLElement>()?.offset_width else 0
  Sizes { drawing: extent_of(drawing), pin_width, labels }
}

fn extent_of(element: HTMLElement) -> Extent {
  Extent { width: element.offset_width, height: element.offset_height }
}
