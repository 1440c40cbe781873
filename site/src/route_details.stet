// A route's total, and its list of legs.
import ../../share/hill { Leg }
import ../../share/network { Network, Stretch }
import ../../share/quickest { Way }
import ./wording

pub view KnownRoute(network: Network, way: Way) {
  live stretches = network.stretches(way.legs())

  <div class="card route-total">
    <p class="muted">"Quickest known route"</p>
    <strong>{wording.minutes(way.cost)}</strong>
    <Profile stretches={@stretches}/>
  </div>
}

pub view UntimedRoute(network: Network, legs: List<Leg>) {
  live stretches = network.stretches(legs)
  live untimed = @stretches.count(stretch => stretch.timing.time is none)

  <div class="card route-total">
    <strong class="untimed">"No known route yet"</strong>
    <p class="muted">
      "You can get there this way, but there's no time for {@untimed.with_noun("leg", "legs")} of it."
    </p>
  </div>
}

pub view Legs(stretches: List<Stretch>) {
  <ol class="list legs">
    for i, stretch in stretches key i {
      <li>
        <span class="slope {stretch.slope.name}" role="img" aria-label={stretch.slope.label}>
          {stretch.slope.arrow}
        </span>
        <div>
          <span>{wording.leg(stretch)}</span>
          <small>"{stretch.path.title()} · {wording.evidence(stretch.timing)}"</small>
        </div>
        <b class.untimed={stretch.timing.time is none}>{wording.minutes(stretch.timing.time)}</b>
      </li>
    }
  </ol>
}

// The route from the side, with time going across and height going up.
view Profile(stretches: List<Stretch>) {
  live total = stretches.sum(stretch => stretch.timing.time else 0)
  live points = profile_points(stretches)

  <svg class="profile" viewBox="0 -4 {@total} 114" preserveAspectRatio="none" aria-hidden="true">
    <polygon points="0,110 {@points} {@total},110"/>
    <polyline points={@points}/>
  </svg>
}

fn profile_points(stretches: [Stretch]) -> Text {
  first = stretches.first() else return ""
  var points = "0,{100 - first.from.spot.height}", elapsed = 0
  for stretch in stretches {
    elapsed += stretch.timing.time else 0
    points.add(" {elapsed},{100 - stretch.to.spot.height}")
  }

  points
}
