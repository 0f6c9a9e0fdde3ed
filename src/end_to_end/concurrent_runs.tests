// Runs that overlap.
import server/scenarios {
  CommandResult, check_concurrent, run_command, set_disk_fault, start_command, wait, write_file,
}
import ../main { with_tool }
import ./folder {
  SiteFile, entry, frozen_village, morning, ssl_rows, village, write_incidents, write_installed,
  write_site,
}

table Concurrent | arguments: Str {
  today          | "dc --date 2026-03-02"
  tomorrow       | "dc --date 2026-03-03"
  dry_run        | "dc --date 2026-03-02 --dry-run"
}

test "two runs at once act as if one ran after the other" (first: Concurrent, second: Concurrent)
    with scenarios {
  with_tool(() => {
    _ = morning(1, "1 1 1")
    write_installed(["2026-03-02,t1,ssl,1", "2026-03-03,t1,ssl,2"])
    check_concurrent(first.arguments, second.arguments)
  })
}

test "a first run and another at once act as if one ran after the other" with scenarios {
  with_tool(() => {
    write_installed(ssl_rows(1, "1 1 1"))
    first_run = "dc --date 2026-03-01 --first-run"
    other = "dc --date 2026-03-02{each("", " --first-run")}"
    if each(true, false) {
      check_concurrent(first_run, other)
    } else {
      check_concurrent(other, first_run)
    }
  })
}

// Runs the command while another is stuck in its save, and calls `meanwhile` as it waits.
fn run_after_waiting(other: Str, arguments: Str, meanwhile: fn()) -> CommandResult {
  set_disk_fault(:slow(1m))
  first = start_command(other)
  wait(1s)
  second = start_command(arguments)
  wait(1s)
  expect first.exit_code() is none and second.exit_code() is none
  meanwhile()
  set_disk_fault(:ok)
  expect first.wait_for_exit(5m) == 0
  exit_code = second.wait_for_exit(5m) else panic("its wait is over")
  notes = second.stderr().lines().filter(line => not line.starts_with("waiting for the lock"))
  CommandResult {
    exit_code,
    stdout: second.stdout(),
    stderr: notes.map(line => "{line}\n").join(""),
  }
}

test "a run that has waited for another heeds a freeze that was saved meanwhile" with scenarios {
  with_tool(() => {
    _ = morning(1, "2 - -")
    write_installed(ssl_rows(2, "2 - -"))
    result = run_after_waiting("dc --date 2026-03-02", "dc --date 2026-03-03", () => {
      write_site(frozen_village)
      write_installed(ssl_rows(3, "2 1 1"))
    })

    expect not result.stdout.contains(" -> ")
    expect result.stdout.contains("install ssl 2 on r1, r2: frozen for vote")
  })
}

test "a run goes by all three files as they are when its wait is over, even if they're wrong"
    with scenarios {
  with_tool(() => {
    _ = morning(1, "2 - -")
    _ = morning(2, "2 - -")
    write_installed(ssl_rows(3, "2 1 1"))
    result = run_after_waiting("dc --date 2026-03-03", "dc --date 2026-03-03", () => {
      revised = SiteFile { ..village, patches: [entry("ssl", "3")] }
      write_file("dc/site.json", each(village.text(), revised.text(), "[]"))
      write_installed(ssl_rows(3, each("2 1 1", "2 1 2")))
      if each(false, true) { write_incidents(["A,r1,open,,,"]) }
    })

    expect result == run_command("dc --date 2026-03-03")
  })
}
