// Generated sites and weeks, whose briefings are judged by the plain model.
import server/scenarios { read_file, run_command, write_file }
import ../main { with_tool }
import ../model
import ../world { Fallbacks, Layout, Named, Package, Rota, RotaChange, Run, Server, World }
import ./folder { command_for, memory_file }

// If the run is refused, the data center takes back all that has happened since the last one.
fn live_through(edit world: World, run: Run) {
  (before, saved) = (world, read_file(memory_file))
  world.prepare(run)
  write_file("dc/site.json", world.site_json())
  write_file("dc/installed.csv", world.installed_csv())
  write_file("dc/incidents.csv", world.incidents_csv())
  result = run_command("{command_for(world.today())} --json")
  refused = model.refused_incidents(before, world)
  if refused.is_empty() {
    expect result.exit_code == 0
    model.follow(edit world, result.stdout)
  } else {
    expect result.exit_code == 1 and result.stdout == "" and read_file(memory_file) == saved
    expect refused.any(id => result.stderr.contains("incidents.csv: {id}: "))
    world = before
  }
}

type QuietDays = Int where 0 <= it <= 8

// The quiet days let patches reach the later groups before the scene does anything to them.
fn with_world(start: World, quiet_days: Int, scene: fn(edit World)) {
  with_tool(() => {
    var world = start
    for _ in 0..quiet_days { live_through(edit world, Run {}) }
    scene(edit world)
  })
}

test "each briefing agrees with the model" (layout: Layout, quiet_days: QuietDays, runs: [Run; 10])
    with scenarios {
  set_time_limit(120s)
  with_world(World(layout), quiet_days, (edit world) => {
    for run in runs { live_through(edit world, run) }
  })
}

test "each briefing agrees with the model while windows change" (
  layout: Layout,
  rota: Rota,
  quiet_days: QuietDays,
  runs: [(RotaChange, Run); 10],
) with scenarios {
  set_time_limit(120s)
  with_world(World { layout, rota }, quiet_days, (edit world) => {
    for (change, run) in runs {
      world.change_rota(change)
      live_through(edit world, run)
    }
  })
}

// The model's jobs and holds don't look at the fallbacks, which may be different in every run.
test "each briefing agrees with the model while fallbacks change" (
  layout: Layout,
  rota: Rota?,
  quiet_days: QuietDays,
  runs: [(Fallbacks, Run); 10],
) with scenarios {
  set_time_limit(120s)
  with_world(World { layout, rota }, quiet_days, (edit world) => {
    for (fallbacks, run) in runs {
      world.fallbacks = fallbacks
      live_through(edit world, run)
    }
  })
}

// Version 3 is withdrawn, and 2 is both the patch and the fallback. A server stays on 3 until its
// run in `stuck_until`, so that its rollback is still listed as the patch moves on.
test "each briefing agrees with the model in a recall whose fallback is the patch" (
  layout: Layout,
  stuck_until: [QuietDays; 5],
  runs: [Run; 8],
) with scenarios {
  set_time_limit(120s)
  with_world(World { layout, fallbacks: [2, 2] }, quiet_days: 1, (edit world) => {
    world.running = [[3; 2]; 5]
    live_through(edit world, Run {
      events: [:blame_installed(:e, :ssl), :blame_installed(:e, :db)],
    })

    for at, run in runs {
      for server, until in stuck_until {
        if at < until { world.running[server] = [3; 2] }
      }

      live_through(edit world, run)
    }
  })
}

// Version 4 is withdrawn. No report comes between the later runs, so no rollback is confirmed.
test "each briefing agrees with the model on a day when fallbacks change and are blamed" (
  layout: Layout,
  runs: [(Fallbacks, Server, Package, Named); 6],
) with scenarios {
  set_time_limit(120s)
  start = World { layout, running: [[4; 2]; 5], targets: [4, 4] }
  with_world(start, quiet_days: 0, (edit world) => {
    live_through(edit world, Run { events: [:blame_patch(:e, :ssl), :blame_patch(:e, :db)] })
    for (fallbacks, server, package, version) in runs {
      world.fallbacks = fallbacks
      live_through(edit world, Run { timing: :again })
      live_through(edit world, Run {
        timing: :again,
        events: [:blame_any(server, package, version), :nothing],
      })
    }
  })
}

test "without trouble, every server has its patches after ten mornings" with scenarios {
  layout = Layout {
    groups: [:testing, :testing, :internal_use, :residents, :residents],
    wait_days: [2, 1, 1],
    clusters: [[false, true, true, false, false], [false, false, false, true, true]],
    takes_db: [true, false, false, true, true],
  }

  with_world(World(layout), quiet_days: 10, (edit world) => {
    expect model.tasks(world).is_empty()
  })
}

// Each of the ten jobs may need a night of its own, and two groups may wait for two days per patch.
test "without trouble, a rollout ends at any site" (layout: Layout) with scenarios {
  set_time_limit(120s)
  with_world(World(layout), quiet_days: 19, (edit world) => {
    expect model.tasks(world).is_empty()
  })
}
