// No route sends these statements. The database has to refuse them from any program.
import sql
import server/db { Db }
import server/scenarios
import server/test_db
import ./samples { two_stacks }
import ./scenes {
  new_feed, new_planner, new_voyage, post_forecast, put_stow, wait_for_rechecks, with_server,
}

with scenarios

fn is_refused(statement: sql.Statement) -> Bool {
  with db.Pool = db.new_pool(), Db = test_db.of_scene() {
    db.transaction(tx => tx.execute(statement)) catch _ { return true }
  }

  false
}

test "the database refuses a second recheck, and any change to a result or its inputs" {
  with_server(() => {
    ann = new_planner("ann")
    _ = put_stow(ann, new_voyage(ann, "Aurora"), 1, two_stacks())
    _ = post_forecast(new_feed(), 1, 9.0)
    wait_for_rechecks()

    expect not is_refused("update voyage set name = 'Borealis'")
    expect is_refused(
      "insert into recheck (voyage_id, revision, route, version) values (1, 1, 'pacific', 1)"
    )
    expect is_refused("update recheck set flagged_count = 0")
    expect is_refused("update recheck set checked_at = null, flagged_count = null, stacks = null")
    expect is_refused("update stow set plan = 'null'")
    expect is_refused("update forecast set points = '[]'")
  })
}
