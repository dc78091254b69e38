import tasks
import server/scenarios
import ./samples { plan_of, stack, two_stacks }
import ./scenes { new_planner, new_voyage, put_stow, with_server }

with scenarios

test "revisions come in order, and one may be sent again but not changed" {
  with_server(() => {
    ann = new_planner("ann")
    (voyage, first, second) = (new_voyage(ann, "Aurora"), two_stacks(), plan_of([]))
    for wrong in [-1, 0, 2] { expect put_stow(ann, voyage, wrong, first).status() == 409 }
    expect put_stow(ann, "/voyages/99", 1, first).status() == 404

    expect put_stow(ann, voyage, 1, first).status() == 201
    expect put_stow(ann, voyage, 1, second).status() == 409
    expect put_stow(ann, voyage, 2, second).status() == 201
    expect put_stow(ann, voyage, 1, first).status() == 204

    expect ann.get("{voyage}/stows/1").body == json.encode(first)
    expect ann.get("{voyage}/stows/2").body == json.encode(second)
    expect ann.get("{voyage}/stows/3").status() == 404
  })
}

test "when two planners save a revision at once, one is told that it's taken" {
  with_server(() => {
    planners = [new_planner("ann"), new_planner("bo")]
    voyage = new_voyage(planners[0], "Aurora")
    plans = [two_stacks(), plan_of([stack(5, [9_000])])]
    statuses = tasks.map_index(2, i => put_stow(planners[i], voyage, 1, plans[i]).status())
    expect statuses.sorted() == [201, 409]

    winner = statuses.find(201) else panic("one was saved")
    expect planners[0].get("{voyage}/stows/1").body == json.encode(plans[winner])
  })
}

test "a plan that makes no sense is refused" {
  with_server(() => {
    ann = new_planner("ann")
    (voyage, good) = (new_voyage(ann, "Aurora"), json.encode(two_stacks()))
    mistakes: [(Str, Str)] = [
      (`"bays":[`, `"bays":[{"number":14,"forward_m":0,"stacks":[]},`),
      (`"row":2`, `"row":1`),
      (`"tier":5`, `"tier":6`),
      (`"tier":5`, `"tier":4`),
      (`"tier":1,"angle_deg"`, `"tier":6,"angle_deg"`),
      (`"weight_kg":8000`, `"weight_kg":8`),
      (`"weight_kg":8000`, `"weight_kg":-8000`),
      (`"weight_kg":150000,`, ""),
      (`"gm_m":2.5`, `"gm_m":0`),
      (`"height_m":2.6`, `"height_m":2600`),
    ]

    for (right, wrong) in mistakes {
      expect ann.put("{voyage}/stows/1", good.replace(right, wrong)).status() == 400
    }

    expect ann.put("{voyage}/stows/1", good).status() == 201
  })
}
