// A small data center for the tests.
import time { Date }
import ./memory { Memory, Blame }
import ./site { Freeze, Group, Patch, Site, Window }

pub fn march(day: Int) -> Date { Date.of(2026, 3, day) else panic("that's a day in March") }

pub fn ssl(version: Str) -> Patch { Patch { package: "ssl", version } }

// Its one patch takes ssl to version 2.
pub fn town() -> Site {
  Site {
    groups: [
      Group { name: "test", wait_days: 2, servers: ["t1", "t2"] },
      Group { name: "internal", wait_days: 1, servers: ["i1"] },
      Group { name: "residents", wait_days: 1, servers: ["r1", "r2"] },
    ],
    patches: [ssl("2")],
  }
}

pub fn election(first: Int, last: Int) -> Freeze {
  Freeze { name: "the election", first_night: march(first), last_night: march(last) }
}

// A window for the residents' servers on these nights, as in "tue thu". March 3 is a Tuesday.
pub fn portals(nights: Str) -> Window {
  Window { name: "portals", groups: ["residents"], nights: nights.words().map(night => night) }
}

// Has each of the servers, as in "t1 t2", report this version of ssl on these days.
pub fn report(edit memory: Memory, servers: Str, version: Str, days: [Int]) {
  for server in servers.words() {
    for day in days { memory.observe(server, "ssl", version, march(day)) }
  }
}

// Withdraws ssl 2 for incident A on this server.
pub fn blame(edit memory: Memory, server: Str) {
  memory.note_blame(Blame { package: "ssl", version: "2", incident: "A", server })
}
