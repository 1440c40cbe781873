import tasks
import server/scenarios { TestClient }
import ./helpers/accounts { invited, joined }
import ./helpers/hillside { bakery, chapel, depot, draw_hillside, flour_lane, tank }
import ./landmarks
import ./main { play }
import ./map

with scenarios

const alley = PathDetails { name: "", kind: :alley }

fn first_path(user: TestClient) -> network.Path { copy user.send(Server.map.show()).paths[0] }

test "a path has to join two different landmarks that no other path does" {
  play(() => {
    dispatcher = draw_hillside()
    expect dispatcher.send(Server.paths.add(bakery, depot, alley)) fails e
      and e.message.starts_with("A path already joins Bakery and Depot.")
    expect dispatcher.send(Server.paths.add(depot, depot, alley)) fails e
      and e.message == "Choose two different landmarks."
    expect dispatcher.send(Server.paths.add(depot, 99, alley)) fails e
      and e.message == "That landmark is no longer on the map."
  })
}

test "a path is edited and closed, and isn't removed from a screen that's behind" {
  play(() => {
    dispatcher = draw_hillside()
    ends = (depot, bakery)
    steps = PathDetails { name: "Flour Steps", kind: :stairs }
    dispatcher.send(Server.paths.set_closed(ends, true))
    _ = dispatcher.send(Server.paths.update(ends, Edit.of(flour_lane, steps)))
    expect first_path(dispatcher).details == steps and first_path(dispatcher).is_closed

    expect dispatcher.send(Server.paths.remove(Seen.of((ends, flour_lane)))) fails e
      and e.code == "changed_elsewhere"
    dispatcher.send(Server.paths.remove(Seen.of((ends, steps))))
    expect first_path(dispatcher).ends == (bakery, chapel)
  })
}

test "a landmark can only be removed once its paths have been" {
  play(() => {
    (dispatcher, removal) = (draw_hillside(), Server.landmarks.remove(Seen.of((depot, "Depot"))))
    expect dispatcher.send(removal) fails e and e.message == "Remove the paths to Depot first."
    dispatcher.send(Server.paths.remove(Seen.of(((depot, bakery), flour_lane))))
    dispatcher.send(removal)
    expect dispatcher.send(Server.paths.add(depot, tank, alley)) fails e and e.kind is :not_found
  })
}

test "of two dispatchers who add the same path at once, one succeeds" {
  play(() => {
    dispatchers = [draw_hillside(), invited("di", :dispatcher).0]
    additions = [Server.paths.add(depot, tank, alley), Server.paths.add(tank, depot, alley)]
    replies = tasks.map_index(2, i => dispatchers[i].post_call(additions[i]))
    expect replies.count(reply => reply.status() == 200) == 1
  })
}

test "a courier can't change a path" {
  play(() => {
    (_, ann) = (draw_hillside(), joined("ann"))
    ends = (depot, bakery)
    expect ann.send(Server.paths.add(depot, tank, alley)) fails e and e.kind is :forbidden
    expect ann.send(Server.paths.set_closed(ends, true)) fails e and e.kind is :forbidden
    expect ann.send(Server.paths.update(ends, Edit.of(flour_lane, alley))) fails e
      and e.kind is :forbidden
    expect ann.send(Server.paths.remove(Seen.of((ends, flour_lane)))) fails e
      and e.kind is :forbidden
  })
}
