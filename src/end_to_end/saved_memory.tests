// A memory that's missing, damaged or from an older build, and a save that fails.
import server/scenarios { check_all_or_nothing, read_file, remove_file, run_command, write_file }
import ../main { with_tool }
import ./folder { memory_file, morning, refusal, ssl_rows, write_incidents, write_installed }

const no_memory = "there's no memory/memory.json: restore the backup, "
  + "or use --first-run if this really is the first morning"

test "without a memory, only a first run or a dry run gets a briefing" with scenarios {
  with_tool(() => {
    write_installed(ssl_rows(5, "1 1 1"))
    expect run_command("dc --date 2026-03-05") == refusal(2, no_memory)
    dry = run_command("dc --date 2026-03-05 --dry-run{each("", " --first-run")}")
    expect dry.exit_code == 0 and dry.stderr.contains("no memory") and dry.stdout.contains("1 -> 2")
    expect read_file(memory_file) is none
  })
}

test "--first-run is refused if there's a memory, even a damaged one" with scenarios {
  with_tool(() => {
    _ = morning(1, "1 1 1")
    if each(false, true) { write_file(memory_file, "") }
    saved = read_file(memory_file)
    write_installed(ssl_rows(2, "2 1 1"))
    expect run_command("dc --date 2026-03-02 --first-run{each("", " --dry-run")}")
      == refusal(2, "memory/memory.json exists already, so leave out --first-run")
    expect read_file(memory_file) == saved
  })
}

test "a first run that's refused for its input can be repeated" with scenarios {
  with_tool(() => {
    write_file("dc/installed.csv", "")
    expect run_command("dc --date 2026-03-01 --first-run").exit_code == 1
    write_installed(ssl_rows(1, "1 1 1"))
    expect run_command("dc --date 2026-03-01") == refusal(2, no_memory)
    expect run_command("dc --date 2026-03-01 --first-run").exit_code == 0
  })
}

test "a lost memory doesn't bring a withdrawn patch back" with scenarios {
  with_tool(() => {
    write_incidents(["A,t1,caused_by_patch,,ssl,2"])
    expect morning(4, "1 1 1") == ""
    remove_file(memory_file)
    write_incidents([])
    write_installed(ssl_rows(5, "1 1 1"))
    result = run_command("dc --date 2026-03-05")
    expect result.exit_code == 2 and result.stdout == "" and read_file(memory_file) is none
    expect result.stderr.contains("backup") and result.stderr.contains("--first-run")
  })
}

test "a damaged memory is reported, and not replaced" with scenarios {
  with_tool(() => {
    _ = morning(1, "1 1 1")
    saved = read_file(memory_file) else panic("the run saved it")
    damaged = each(saved.first_bytes(40), saved.replace(`"first":"2026`, `"first":"2027`))
    write_file(memory_file, damaged)
    result = run_command("dc --date 2026-03-01")
    expect result.exit_code == 1 and result.stdout == "" and result.stderr.contains("is damaged")
    expect read_file(memory_file) == damaged
  })
}

test "a withdrawn version in the memory needn't be one that site.json could name" with scenarios {
  with_tool(() => {
    write_incidents(["A,t1,caused_by_patch,,ssl,2"])
    _ = morning(1, "2 1 1")
    saved = read_file(memory_file) else panic("the run saved it")
    write_file(memory_file, saved.replace(`"2"`, `"2 "`))
    expect morning(2, "- 1 1") == "t1"
  })
}

test "whatever fails, the memory is the old one or the new one" with scenarios {
  with_tool(() => {
    _ = morning(1, "1 1 1")
    write_installed(ssl_rows(2, "2 1 1"))
    check_all_or_nothing("dc --date 2026-03-02")
  })
}

// t1 has finished its wait. r1 has had the versions 0, 0.5 and 1, and has just been sent 2.
const first_layout = `{"servers":{`
  + `"r1":{"last_report":"2026-03-03","packages":{"ssl":{`
  + `"current":{"version":"1","spans":[{"first":"2026-03-03","last":"2026-03-03"}]},`
  + `"earlier":["0","0.5"],"sent":{"version":"2","night":"2026-03-03"}}}},`
  + `"t1":{"last_report":"2026-03-03","packages":{"ssl":{`
  + `"current":{"version":"2","spans":[{"first":"2026-03-01","last":"2026-03-03"}]},`
  + `"earlier":[]}}}},`
  + `"incidents":{"r2":{"A":{"resolved":"2026-03-01"}}},`
  + `"withdrawals":[],"nights":{"2026-03-03":["r1"]}}`

test "a memory in the first layout keeps its days, its versions and its order" with scenarios {
  with_tool(() => {
    write_file(memory_file, first_layout)
    expect morning(4, "- - 1") == "r2"
    write_incidents(["B,r1,caused_by_patch,,ssl,2", "C,r1,caused_by_patch,,ssl,1"])
    expect run_command("dc --date 2026-03-04").stdout
      .contains("r1  residents  roll back  ssl  2 -> 0.5\n")
  })
}

test "an order that an older build saved counts when its server moves on" with scenarios {
  with_tool(() => {
    write_file(memory_file, first_layout)
    _ = morning(4, "2 2 -")
    write_incidents(["B,r1,caused_by_patch,,ssl,1"])
    expect run_command("dc --date 2026-03-04").stderr.contains("B: ssl 1 is blamed only on")
  })
}

// t1 was last heard on March 3 and has an open incident. The newest report is r1's, from March 4.
const second_layout = `{"servers":{`
  + `"t1":{"last_report":"2026-03-03","packages":{"ssl":{"stet_version":2,`
  + `"current":{"version":"2","spans":[{"first":"2026-03-01","last":"2026-03-03"}]},`
  + `"earlier":{"1":"2026-02-28"},"sent":{}}}},`
  + `"r1":{"last_report":"2026-03-04","packages":{}}},`
  + `"incidents":{"t1":{"A":"open"}},`
  + `"withdrawals":[{"package":"ssl","version":"0","incident":"Z","server":"t1"}],`
  + `"nights":{"2026-02-28":["t1"]}}`

test "an incident that's open in the second layout was open on the day of the newest report"
    with scenarios {
  with_tool(() => {
    write_file(memory_file, second_layout)
    write_incidents(["A,t1,resolved,2026-03-01,,"])
    write_installed(["2026-03-04,t1,ssl,2", "2026-03-05,t1,ssl,2"])
    expect run_command("dc --date 2026-03-05").stdout
      .contains("1 of 2 clean days since incident A: t1\n")

    saved = read_file(memory_file) else panic("the run saved it")
    expect saved.ends_with(second_layout.cut_text(`"withdrawals"`).1 else panic("it has some"))
  })
}

test "a row that's replaced in an older layout's memory leaves its version's other days"
    with scenarios {
  with_tool(() => {
    write_file(memory_file, each(first_layout, second_layout))
    write_incidents(["B,t1,caused_by_patch,,ssl,3"])
    write_installed(ssl_rows(3, "3 - -"))
    expect run_command("dc --date 2026-03-04").stdout.contains("roll back  ssl  3 -> 2\n")
  })
}
