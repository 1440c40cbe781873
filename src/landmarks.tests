import server/scenarios { TestClient, anonymous }
import ./helpers/accounts { joined, signed_in }
import ./helpers/odd_characters { gaps, marks }
import ./main { play }
import ./map

with scenarios

const middle = Spot { across: 50, height: 50 }
const corner = Spot { across: 0, height: 0 }

fn names_on_map(user: TestClient) -> List<Text> {
  user.send(Server.map.show()).landmarks.map(landmark => Text(landmark.name))
}

test "a dispatcher adds, renames and moves a landmark, and a courier sees it" {
  play(() => {
    dispatcher = signed_in("admin")
    id = dispatcher.send(Server.landmarks.add(" Well ", middle))
    expect names_on_map(dispatcher) == ["Well"]

    _ = dispatcher.send(Server.landmarks.rename(id, Edit.of("Well", "Old Well")))
    dispatcher.send(Server.landmarks.move(id, Spot { across: 5, height: 95 }))
    [seen] = joined("ann").send(Server.map.show()).landmarks else never
    expect seen.name == "Old Well" and seen.spot == Spot { across: 5, height: 95 }
  })
}

test "two landmarks can't share a name, however it's typed" {
  play(() => {
    dispatcher = signed_in("admin")
    cafe = dispatcher.send(Server.landmarks.add("Café", middle))
    well = dispatcher.send(Server.landmarks.add("Well", corner))
    expect dispatcher.send(Server.landmarks.add(" CAFÉ", middle)) fails e
      and e.message == "Café is already on the map."
    expect dispatcher.send(Server.landmarks.rename(well, Edit.of("Well", "café"))) fails e
      and e.message == "Café is already on the map."

    _ = dispatcher.send(Server.landmarks.rename(cafe, Edit.of("Café", "CAFÉ")))
    expect names_on_map(dispatcher) == ["CAFÉ", "Well"]
  })
}

test "a stray space or an invisible character doesn't make a name a different one" {
  play(() => {
    dispatcher = signed_in("admin")
    _ = dispatcher.send(Server.landmarks.add("Bus Stop", middle))
    name: LandmarkName = each("Bus  Stop", "Bus\u{a0}Stop", "\u{200e}Bus Stop")
    expect dispatcher.send(Server.landmarks.add(name, corner)) fails e
      and e.message == "Bus Stop is already on the map."
  })
}

type Disguise = gap(at: u8, which: u8) | mark(at: u8, which: u8) | capital(at: u8)
type Disguises = List<Disguise> where it.size <= 12

// Returns a name that a courier would read as "café bus stop".
fn disguised(disguises: Disguises) -> LandmarkName {
  var parts: List<Text> = ["", "c", "a", "f", "e", "\u{301}", " ", "b", "us", " ", "st", "op", ""]
  for disguise in disguises {
    match disguise {
      :gap(at, which) => parts[[0, 6, 9, 12][at % 4]] += gaps[Int(which) % gaps.size]
      :mark(at, which) => parts[Int(at) % parts.size] += marks[Int(which) % marks.size]
      :capital(at) => parts[Int(at) % parts.size] = parts[Int(at) % parts.size].upper_ascii()
    }
  }

  parts.join("")
}

test "a name is refused just when it reads like another" (one: Disguises, other: Disguises) {
  set_time_limit(2m)
  play(() => {
    dispatcher = signed_in("admin")
    _ = dispatcher.send(Server.landmarks.add(disguised(one), middle))
    expect dispatcher.send(Server.landmarks.add(disguised(other), corner)) fails e
      and e.message.ends_with("is already on the map.")

    id = dispatcher.send(Server.landmarks.add("café busstop", corner))
    expect dispatcher.send(
      Server.landmarks.rename(id, Edit.of("café busstop", disguised(other)))
    ) fails e and e.message.ends_with("is already on the map.")
    _ = dispatcher.send(Server.landmarks.rename(id, Edit.of("café busstop", "cafe bus stop")))
  })
}

test "a landmark can't have a name that shows as nothing" {
  play(() => {
    expect signed_in("admin").send(Server.landmarks.add("\u{200e}", corner)) fails e
      and e.message == "Enter a name."
  })
}

test "a landmark can't be put exactly on top of another" {
  play(() => {
    dispatcher = signed_in("admin")
    _ = dispatcher.send(Server.landmarks.add("Café", middle))
    well = dispatcher.send(Server.landmarks.add("Well", corner))
    refusal = "Café is already at that spot. Choose another on the map."
    expect dispatcher.send(Server.landmarks.add("Gate", middle)) fails e and e.message == refusal
    expect dispatcher.send(Server.landmarks.move(well, middle)) fails e and e.message == refusal
    dispatcher.send(Server.landmarks.move(well, corner))
  })
}

test "a courier can't change a landmark, and a visitor can't even see one" {
  play(() => {
    (id, ann) = (signed_in("admin").send(Server.landmarks.add("Well", middle)), joined("ann"))
    expect ann.send(Server.landmarks.add("Gate", middle)) fails e and e.kind is :forbidden
    expect ann.send(Server.landmarks.move(id, middle)) fails e and e.kind is :forbidden
    expect ann.send(Server.landmarks.rename(id, Edit.of("Well", "Gate"))) fails e
      and e.kind is :forbidden
    expect anonymous().send(Server.map.show()) fails e and e.kind is :signed_out
  })
}

test "a removed landmark frees its name but not its number" {
  play(() => {
    dispatcher = signed_in("admin")
    well = dispatcher.send(Server.landmarks.add("Well", middle))
    expect dispatcher.send(Server.landmarks.remove(Seen.of((well, "Its old name")))) fails e
      and e.code == "changed_elsewhere"

    dispatcher.send(Server.landmarks.remove(Seen.of((well, "Well"))))
    expect names_on_map(dispatcher).is_empty()
    expect dispatcher.send(Server.landmarks.move(well, middle)) fails e
      and e.message == "That landmark is no longer on the map."
    expect dispatcher.send(Server.landmarks.add("Well", middle)) != well
  })
}
