// Requests that overlap have to be answered, and rechecked, as if they had come one at a time.
import tasks
import server/scenarios { set_peer }
import ./model { Model, Request }
import ./scenes { stored_rechecks, stored_voyages, wait_for_rechecks, with_server }

with scenarios

// Returns the model after some order of the requests that gives each its answer, and ends with
// these rows.
fn in_some_order(before: Model, answered: [(Request, Text)], rows: [Text]) -> Model? {
  if answered.is_empty() {
    return if before.rows() == rows { copy before } else { none }
  }

  for at, (request, answer) in answered {
    var next = copy before, others = copy answered
    others.remove(at)
    if next.answer(request) == answer and in_some_order(next, others, rows) is some(after) {
      return after
    }
  }

  none
}

// Aurora's first stow has passed under version 1 when the requests arrive. Requests that begin at
// once seldom overlap where it matters. So each trip to the database takes 10 ms here, and they're
// tried in both orders, with gaps of up to seven trips between their starts.
fn race(requests: [Request]) {
  ordered = if each(false, true) { requests.reversed() } else { copy requests }
  gap = 5ms * each(0..=14)
  with_server(() => {
    clients = model.set_up()
    var before = Model()
    for request in [Request.stow(:aurora, 1, :tall), :forecast(:pacific, 1, :calm, none)] {
      expect clients.send(request) == before.answer(request)
    }

    wait_for_rechecks()
    set_peer("sql", :slow(10ms))
    answered = tasks.map_index(ordered.size, at => {
      _ = tasks.sleep(gap * at)
      (ordered[at], clients.send(ordered[at]))
    })

    set_peer("sql", :ok)
    after = in_some_order(before, answered, stored_voyages() + stored_rechecks())
    expect after is not none
    if after is some(settled) { clients.expect_settles_as(settled) }
  })
}

test "a later revision races a new version" {
  race([:stow(:aurora, 2, :overweight), :forecast(:pacific, 2, :gale, none)])
}

test "a closing races a new version" {
  race([:close(:aurora), :forecast(:pacific, 2, :gale, none)])
}

test "a closing races a later revision and a new version" {
  race([:stow(:aurora, 2, :overweight), :close(:aurora), :forecast(:pacific, 2, :gale, none)])
}

test "two new versions race each other and a later revision" {
  race([
    :forecast(:pacific, 3, :gale, none),
    :stow(:aurora, 2, :tall),
    :forecast(:pacific, 2, :calm, none),
  ])
}

test "two forecasts race for one version, and two plans for one revision" {
  race([
    :forecast(:pacific, 2, :gale, none),
    :forecast(:pacific, 2, :calm, none),
    :stow(:aurora, 2, :light),
    :stow(:aurora, 2, :overweight),
  ])
}

test "a passage races a new version, and a whole stow for the same revision" {
  race([
    :passage(:aurora, 2, :turned),
    :forecast(:pacific, 2, :gale, none),
    :stow(:aurora, 2, :overweight),
  ])
}

test "a passage races the stow that it follows, and a closing" {
  race([:stow(:aurora, 2, :overweight), :passage(:aurora, 3, :turned), :close(:aurora)])
}

test "a change of route races a new version of each route" {
  race([
    :forecast(:suez, 1, :gale, none),
    :reroute(:aurora, :pacific, :suez),
    :forecast(:pacific, 2, :calm, none),
  ])
}

test "a change of route races a later revision, and the new route's first version" {
  race([
    :reroute(:aurora, :pacific, :suez),
    :stow(:aurora, 2, :overweight),
    :forecast(:suez, 1, :calm, none),
  ])
}

test "a change of route races a closing" {
  race([:reroute(:aurora, :pacific, :suez), :close(:aurora)])
}

test "two changes of route race each other and a new version" {
  race([
    :reroute(:aurora, :pacific, :suez),
    :reroute(:aurora, :suez, :pacific),
    :forecast(:pacific, 2, :gale, none),
  ])
}

test "of two changes that race to leave one route, just one is made" {
  race([:reroute(:aurora, :pacific, :suez), :reroute(:aurora, :pacific, :indian)])
}

test "a change of route races a passage" {
  race([:passage(:aurora, 2, :passed), :reroute(:aurora, :pacific, :suez)])
}
