// What a planner sees of a stack whose corner lifts.
import json
import sql
import server/scenarios
import ./samples { light_stack, plan_of, point, with_lift_limit }
import ./scenes {
  new_feed, new_planner, new_voyage, post_forecast, put_stow, wait_for_rechecks, with_first_release,
  with_server,
}
import ./sea { Point }

with scenarios

fn quartering_gale() -> Point { Point { ..point(9.0, 14.0, 45.0), waypoint: "aleutians" } }

const light_stacks_breaches: Str =
  `[{"force":"lift","value":412,"limit":250,"unit":"kn","tier":1,"waypoint":"aleutians"}]`

test "a tall, light stack is flagged in a sea that lifts its corner, and passes in a calm" {
  with_server(() => {
    (ann, feed) = (new_planner("ann"), new_feed())
    voyage = new_voyage(ann, "Aurora")
    _ = put_stow(ann, voyage, 1, plan_of([light_stack()]))
    expect post_forecast(feed, 1, [quartering_gale()]).status() == 201
    wait_for_rechecks()

    seen = ann.get("{voyage}/flags")
    expect seen.text_at("standing") == "flagged"
    expect seen.int_at("flags.stacks.0.racking_kn") == 76
    expect seen.int_at("flags.stacks.0.corner_post_kn") == 657
    expect seen.int_at("flags.stacks.0.lift_kn") == 412
    expect seen.json_at("flags.stacks.0.breaches") == light_stacks_breaches

    expect post_forecast(feed, 2, [Point { ..quartering_gale(), wave_height_m: 0.0 }]).status()
      == 201
    wait_for_rechecks()
    calm = ann.get("{voyage}/flags")
    expect calm.text_at("standing") == "passes"
    expect ann.get("/rechecks/{calm.int_at("flags.recheck.id")}").int_at("stacks.0.lift_kn") == 0
  })
}

test "a stack's own limit on lift takes the place of the usual one" {
  with_server(() => {
    (ann, feed) = (new_planner("ann"), new_feed())
    voyage = new_voyage(ann, "Aurora")
    expect post_forecast(feed, 1, [quartering_gale()]).status() == 201
    wait_for_rechecks()
    usual = json.encode(plan_of([light_stack()]))
    for wrong in [0, 10_001] {
      refused = ann.put("{voyage}/stows/1", with_lift_limit(usual, wrong))
      expect refused.status() == 400 and refused.contains("bays[0].stacks[0].limits.lift_kn")
    }

    expect ann.put("{voyage}/stows/1", with_lift_limit(usual, 412)).status() == 201
    wait_for_rechecks()
    expect ann.get("{voyage}/flags").text_at("standing") == "passes"
    expect ann.get("{voyage}/stows/1").body == with_lift_limit(usual, 412)

    expect ann.put("{voyage}/stows/1", with_lift_limit(usual, 411)).status() == 409
    expect ann.put("{voyage}/stows/2", with_lift_limit(usual, 411)).status() == 201
    wait_for_rechecks()
    seen = ann.get("{voyage}/flags")
    expect seen.text_at("standing") == "flagged"
    expect seen.json_at("flags.stacks.0.breaches") == light_stacks_breaches.replace("250", "411")
  })
}

// The light stack passed in the gale, as it was saved before lift was checked.
const old_rows: Sql = `
  insert into voyage (name, route) values ('Aurora', 'pacific');
  insert into forecast (route, version, points) values ('pacific', 1,
    '[{"waypoint":"aleutians","wave_height_m":9,"wave_period_s":14,"wave_heading_deg":45}]');
  insert into stow (voyage_id, revision, plan) select 1, 1, jsonb_set(
    '{"ship":{"length_m":330,"beam_m":48,"gm_m":2.5,"speed_knots":18},
      "bays":[{"number":14,"forward_m":100,"stacks":[{"row":2,"starboard_m":10,"base_m":18,
        "limits":{"weight_kg":150000,"racking_kn":150,"corner_post_kn":848},"lashings":[]}]}]}',
    '{bays,0,stacks,0,boxes}',
    jsonb_agg(jsonb_build_object('tier', tier, 'weight_kg', 5000, 'height_m', 2.59) order by tier))
    from generate_series(1, 10) tier;
  update voyage set revision = 1;
  insert into recheck (voyage_id, revision, route, version, checked_at, flagged_count, stacks)
    values (1, 1, 'pacific', 1, now(), 0,
    '[{"bay":14,"row":2,"passes":true,"weight_kg":50000,"racking_kn":76,"corner_post_kn":657,
      "lashings_kn":[],"breaches":[]}]')
  `

test "a result from before lift was checked reads back with no figure, and isn't run again" {
  with_first_release(old_rows, () => {
    (ann, feed, voyage) = (new_planner("ann"), new_feed(), "/voyages/1")
    expect put_stow(ann, voyage, 1, plan_of([light_stack()])).status() == 204
    expect not ann.get("{voyage}/stows/1").contains("lift")
    wait_for_rechecks()
    expect ann.get("{voyage}/flags").text_at("standing") == "passes"
    expect ann.get("{voyage}/rechecks").int_at("items.size") == 1
    expect ann.get("/rechecks/1").json_at("passage") == "null"
    expect ann.get("/rechecks/1").json_at("stacks")
      == `[{"bay":14,"row":2,"passes":true,"weight_kg":50000,`
        + `"racking_kn":76,"corner_post_kn":657,"lashings_kn":[],"breaches":[]}]`

    expect post_forecast(feed, 2, [quartering_gale()]).status() == 201
    wait_for_rechecks()
    seen = ann.get("{voyage}/flags")
    expect seen.text_at("standing") == "flagged"
    expect seen.json_at("flags.stacks.0.breaches") == light_stacks_breaches
  })
}
