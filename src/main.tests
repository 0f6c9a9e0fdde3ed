// These tests run the real main on a simulated machine.
import server/scenarios { CommandResult, run_command, write_file }

const site_json = `
  {
    "groups": [
      {"name": "test", "wait_days": 2, "servers": ["t1"]},
      {"name": "residents", "wait_days": 1, "servers": ["r1", "r2"]}
    ],
    "patches": [{"package": "ssl", "version": "2"}]
  }
  `

fn with_tool(scene: fn()) {
  scenarios.run(main, autostart: false, files: [("dc/site.json", site_json)], scene)
}

test "a site is read and checked" with scenarios {
  with_tool(() => {
    expect run_command("dc") == CommandResult { stdout: "servers: 3, patches: 1\n" }
    expect run_command("elsewhere") == CommandResult {
      exit_code: 2,
      stderr: "patchwaves: elsewhere/site.json: no such file or folder\n",
    }

    write_file("dc/site.json", site_json.replace("r2", "r1"))
    expect run_command("dc") == CommandResult {
      exit_code: 1,
      stderr: "patchwaves: site.json: the server r1 is listed twice\n",
    }
  })
}
