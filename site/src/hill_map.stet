// The drawing of the network. Paths are lines in an SVG, and landmarks and times are HTML on top of
// it, so that they can be read and pressed at any size.
import browser
import extra/zoomable { Zoom, Zoomable }
import ../../share/hill { LandmarkId, Leg, Spot }
import ../../share/network { Landmark, Network, Stretch }
import ./map_aim
import ./map_labels { Focus, Label, NumberedStop, Placed }
import ./map_sizes
import ./map_spots { left, top }
import ./wording

// The map in a frame that zooms, with its key. `marked` are the landmarks that stand out.
pub view HillMap(
  network: Network,
  route: List<Leg> = [],
  marked: List<LandmarkId> = [],
  later: List<Leg> = [],
  stops: List<NumberedStop> = [],
  on.pick: LandmarkId,
) {
  var zoom = Zoom()
  live focus = Focus { route, marked, later, stops }

  <figure>
    <div class="map-frame zooms">
      <Zoomable label="Map" zoom={edit @zoom} most={8.0} fills={true}>
        // Zooming would enlarge the labels too, and make no room. So the hill is laid out at its
        // zoomed size, and shrunk by as much as the frame enlarges it.
        <div class="unzoomed" style.--zoom={@zoom.scale}>
          <Drawing network={network} focus={@focus} on.pick={on.pick(value)}/>
        </div>
      </Zoomable>
    </div>
    <Key/>
  </figure>
}

// The hill, its paths and its landmarks. A label that's left out is still laid out, unseen, so that
// it can be measured. map_aim.stet says what the handlers hear.
pub view Drawing(
  network: Network,
  focus: Focus,
  on.pick: LandmarkId,
  on.grab: LandmarkId,
  on.miss: Spot,
) {
  live aim = map_aim.aim(on.pick: on.pick(value), on.grab: on.grab(value), on.miss: on.miss(value))
  live measured = map_sizes.measured(network, focus)
  live placed = map_labels.lay_out(network, focus, @measured.sizes)
  live both_ways = network.paths.filter_map(path => network.both_ways(path.ends))

  <div
    class="hill"
    role="presentation"
    on.mount={@measured.watch(element)}
    on.pointerdown={@aim.press(event)}
    on.click={@aim.click(event)}
  >
    <Terraces/>
    <svg aria-hidden="true">
      for (up, _) in @both_ways key up.path.ends {
        <Line stretch={up} class={up.path.details.kind.name} class.closed={up.path.is_closed}/>
      }
      for i, stretch in network.stretches(focus.later) key i {
        <Line stretch={stretch} class="later"/>
      }
      for i, stretch in network.stretches(focus.route) key i {
        <Line stretch={stretch} class="route"/>
        <Line stretch={stretch} class="footsteps"/>
      }
      for (up, _) in @both_ways if up.path.is_closed key up.path.ends {
        <Line stretch={up} class="tape"/>
        <Line stretch={up} class="stripes"/>
      }
      for landmark in network.landmarks {
        <Stalk spot={landmark.spot} placed={@placed.get(:name(landmark.id))}/>
      }
      for stop in focus.stops {
        <Stalk spot={stop.spot} placed={@placed.get(:number(stop.id))}/>
      }
    </svg>
    for (up, down) in @both_ways key up.path.ends {
      <TimeTag up={up} down={down} route={focus.route} placed={@placed.get(:times(up.path.ends))}/>
    }
    for landmark in network.landmarks {
      // With both pointer handlers, it follows a drag in the editor even off the map. If the whole
      // hill had both, it would take the clicks that are meant for a path's times.
      <Pin
        landmark={landmark}
        placed={@placed.get(:name(landmark.id))}
        is_marked={focus.marked.has(landmark.id)}
        class.hovered={@aim.hovered == landmark.id}
        on.pointerdown={}
        on.pointermove={@aim.hover(event)}
      />
    }
    for stop in focus.stops {
      <StopNumber stop={stop} placed={@placed.get(:number(stop.id))}/>
    }
    if focus.new_spot is some(spot) {
      <NewPin spot={spot} placed={@placed.get(:new_landmark)}/>
    }
  </div>
}

view Terraces() {
  <svg class="terraces" viewBox="0 0 100 100" preserveAspectRatio="none" aria-hidden="true">
    <path d="M0 24C14 21 20 3 42 2S74 8 84 12 96 17 100 18V100H0z"/>
    <path d="M0 38C18 36 28 22 48 23S80 34 100 33V100H0z"/>
    <path d="M0 52C20 54 32 42 52 43S82 54 100 50V100H0z"/>
    <path d="M0 70C16 71 34 61 54 63S84 71 100 68V100H0z"/>
    <path d="M0 86C22 88 36 80 56 82S86 88 100 85V100H0z"/>
  </svg>
}

view Line(stretch: Stretch, ...line) {
  live (from, to) = (stretch.from.spot, stretch.to.spot)

  <line x1="{left(@from)}%" y1="{top(@from)}%" x2="{left(@to)}%" y2="{top(@to)}%" .../>
}

view Stalk(spot: Spot, placed: Placed?) {
  (x, y) = placed?.stalk else return

  <line class="stalk" x1="{left(spot)}%" y1="{top(spot)}%" x2={x} y2={y}/>
}

// This is beside its dot and not on it, since dots can overlap.
view StopNumber(stop: NumberedStop, placed: Placed?) {
  <span
    class="stop-number"
    data-label={Label.number(stop.id).id()}
    class.left-out={placed is none}
    style.left="{left(stop.spot)}%"
    style.top="{top(stop.spot)}%"
    style.translate="{placed?.dx else 0}px {placed?.dy else 0}px"
  >
    "{stop.number}"
  </span>
}

// A path's two times, halfway along it if there's room. They link to the evidence.
view TimeTag(up: Stretch, down: Stretch, route: List<Leg>, placed: Placed?) {
  <a
    href="/paths/{up.from.id}/{up.to.id}"
    draggable="false"
    class="tag"
    data-label={Label.times(up.path.ends).id()}
    class.closed={up.path.is_closed}
    style.left="{(left(up.from.spot) + left(up.to.spot)) / 2.0}%"
    style.top="{(top(up.from.spot) + top(up.to.spot)) / 2.0}%"
    class.left-out={placed is none}
    style.translate="{placed?.dx else 0}px {placed?.dy else 0}px"
    title="{up.path.title()}, {up.from.name} to {up.to.name}"
  >
    if up.path.is_closed {
      "Closed"
    } else {
      <TaggedTime stretch={up} route={route}/>
      " "
      <TaggedTime stretch={down} route={route}/>
    }
  </a>
}

view TaggedTime(stretch: Stretch, route: List<Leg>) {
  <span
    class={stretch.slope.name}
    class.untimed={stretch.timing.time is none}
    class.taken={route.has(Leg { from: stretch.from.id, to: stretch.to.id })}
  >
    "{stretch.slope.arrow}{stretch.timing.time.map(wording.number) else "?"}"
  </span>
}

view Pin(landmark: Landmark, placed: Placed?, is_marked: Bool, ...button) {
  <button
    type="button"
    class="plain pin"
    data-landmark="{landmark.id}"
    aria-label={landmark.name}
    title={landmark.name}
    aria-pressed={is_marked}
    style.left="{left(landmark.spot)}%"
    style.top="{top(landmark.spot)}%"
    ...
  >
    <Name label={:name(landmark.id)} text={landmark.name} placed={placed}/>
  </button>
}

// Marks where a new landmark will go.
view NewPin(spot: Spot, placed: Placed?) {
  <span class="pin new" style.left="{left(spot)}%" style.top="{top(spot)}%">
    <Name label={:new_landmark} text="New" placed={placed}/>
  </span>
}

view Name(label: Label, text: Str, placed: Placed?) {
  <span
    data-label={label.id()}
    class.left-out={placed is none}
    style.translate="{placed?.dx else 0}px {placed?.dy else 0}px"
  >
    {text}
  </span>
}

pub view Key() {
  <figcaption>
    <span>
      <svg aria-hidden="true"><line class="alley" x1="0" y1="6" x2="30" y2="6"/></svg>"Alley"
    </span>
    <span>
      <svg aria-hidden="true"><line class="stairs" x1="0" y1="6" x2="30" y2="6"/></svg>"Stairs"
    </span>
    <span>
      <svg aria-hidden="true">
        <line class="tape" x1="0" y1="6" x2="30" y2="6"/>
        <line class="stripes" x1="0" y1="6" x2="30" y2="6"/>
      </svg>
      "Closed path"
    </span>
    <span><b class="uphill">"↑"</b>"Minutes uphill"</span>
    <span><b class="downhill">"↓"</b>"Minutes downhill"</span>
    <span><b>"?"</b>"No time yet"</span>
  </figcaption>
}
