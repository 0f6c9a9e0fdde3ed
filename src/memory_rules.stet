// The terms for claims about what the memory says, and about what has to stay in it. The top of
// memory.stet explains orders and destinations.
import time { Date }
import ./installation { Installation }
import ./memory { Blame, Memory, Trouble, Withdrawals }
import ./plan { Decision }
import ./rules { replaces }
import ./site { Site }

// ## The versions on a server

pub spec fn installation_of(memory: Memory, server: Str, package: Str) -> Installation? {
  log = memory.servers.get(server) else return none
  log.packages.get(package)
}

pub spec fn runs(memory: Memory, server: Str, package: Str, version: Str) -> Bool {
  installation_of(memory, server, package) is some(found) and found.current.version == version
}

// The server has the version, or had it in a row that wasn't replaced.
pub spec fn has_run(memory: Memory, server: Str, package: Str, version: Str) -> Bool {
  installation_of(memory, server, package) is some(found)
    and (found.current.version == version or found.earlier.has(version))
}

// The server has had the version, or was sent it.
pub spec fn was_given(memory: Memory, server: Str, package: Str, version: Str) -> Bool {
  installation_of(memory, server, package) is some(found)
    and (found.current.version == version
      or found.earlier.has(version)
      or found.sent.has(version)
      or found.replaced.has(version))
}

// It's the version last reported, or it was sent and there has been no report since.
pub spec fn may_have(memory: Memory, server: Str, package: Str, version: Str) -> Bool {
  installation_of(memory, server, package) is some(found)
    and (found.current.version == version
      or (found.sent.get(version) is some(night) and night >= found.current.last_report()))
}

// ## When a server was heard from

// The server's newest report, of any package, is from this day or a later one.
pub spec fn was_heard(memory: Memory, server: Str, day: Int) -> Bool {
  memory.servers.get(server) is some(log) and log.last_report.day_number() >= day
}

pub spec fn is_silent(memory: Memory, server: Str, day: Date) -> Bool {
  not (memory.servers.get(server) is some(log) and log.last_report == day)
}

// ## Incidents

pub spec fn trouble(memory: Memory, server: Str, incident: Str) -> Trouble? {
  logs = memory.incidents.get(server) else return none
  logs.get(incident)?.trouble
}

pub spec fn last_open(memory: Memory, server: Str, incident: Str) -> Date? {
  logs = memory.incidents.get(server) else return none
  log = logs.get(incident) else return none
  log.last_open
}

pub spec fn is_open(memory: Memory, server: Str, incident: Str) -> Bool {
  memory.incidents.get(server) is some(logs) and logs.get(incident)?.trouble is some(:open)
}

pub spec fn has_open_incident(memory: Memory, server: Str) -> Bool {
  memory.incidents.get(server) is some(logs) and any _, log in logs { log.trouble is :open }
}

pub spec fn is_suspect(memory: Memory, package: Str, version: Str) -> Bool {
  any server, logs in memory.incidents {
    was_given(memory, server, package, version) and any _, log in logs { log.trouble is :open }
  }
}

// Today is a morning of each incident that's open, whether or not it has a row. An incident's last
// morning never goes back, and is kept for as long as the incident is.
pub spec fn tracks_open_mornings(earlier: Memory, later: Memory, today: Date) -> Bool {
  every server: Text, id: Text {
    known = last_open(earlier, server, id)
    match trouble(later, server, id) {
      some(:open) => last_open(later, server, id)
        == if known is some(morning) and morning > today { morning } else { today }
      some(:resolved(_)) => last_open(later, server, id) == known
      none => true
    }
  }
}

// ## Blames and withdrawn versions

pub spec fn is_withdrawn(memory: Memory, package: Str, version: Str) -> Bool {
  any each in memory.blames { each.package == package and each.version == version }
}

// It has just the versions that are withdrawn, each with one of its blames.
pub spec fn are_the_withdrawn(memory: Memory, withdrawals: Withdrawals) -> Bool {
  (every package: Text, version: Text {
    withdrawals.has((package, version)) == is_withdrawn(memory, package, version)
  })
    and every key, blame in withdrawals {
      memory.blames.has(blame) and key == (blame.package, blame.version)
    }
}

// The memory has come across the version, so a blame of it isn't a misspelling.
pub spec fn knows(memory: Memory, package: Str, version: Str) -> Bool {
  is_destination(memory, package, version)
    or any server, _ in memory.servers { was_given(memory, server, package, version) }
}

// The server was sent the package's patch and reported it last, and that patch isn't withdrawn.
pub spec fn has_moved_on(site: Site, memory: Memory, server: Str, package: Str) -> Bool {
  any patch in site.patches {
    patch.package == package
      and was_ever_sent(memory, server, package, patch.version)
      and runs(memory, server, package, patch.version)
      and not is_withdrawn(memory, package, patch.version)
  }
}

// The version is blamed on a server that hasn't moved on.
pub spec fn is_credibly_blamed(site: Site, memory: Memory, package: Str, version: Str) -> Bool {
  any each in memory.blames {
    each.package == package
      and each.version == version
      and not has_moved_on(site, memory, each.server, package)
  }
}

// ## Broken servers

// A withdrawn version caused an incident on the server, and may still be there.
pub spec fn is_harmed(memory: Memory, server: Str, blame: Blame) -> Bool {
  blame.server == server and may_have(memory, server, blame.package, blame.version)
}

// Someone has reported trouble on the server. A missing report doesn't show that.
pub spec fn is_broken(memory: Memory, server: Str) -> Bool {
  has_open_incident(memory, server) or any each in memory.blames { is_harmed(memory, server, each) }
}

pub spec fn is_unwell(memory: Memory, server: Str, day: Date) -> Bool {
  is_silent(memory, server, day) or is_broken(memory, server)
}

pub spec fn is_broken_by(memory: Memory, server: Str, incident: Str) -> Bool {
  is_open(memory, server, incident) or any each in memory.blames {
    each.incident == incident and is_harmed(memory, server, each)
  }
}

// It has just the servers that are broken, each with an incident that makes it so.
pub spec fn are_the_broken(memory: Memory, incidents: Map<Text, Text>) -> Bool {
  every server: Text {
    if incidents.get(server) is some(id) {
      is_broken_by(memory, server, id)
    } else {
      not is_broken(memory, server)
    }
  }
}

// ## What the saved lists said

pub spec fn was_listed(memory: Memory, server: Str, night: Date) -> Bool {
  memory.nights.get(night) is some(servers) and servers.has(server)
}

pub spec fn was_sent(memory: Memory, server: Str, package: Str, version: Str, night: Date) -> Bool {
  installation_of(memory, server, package) is some(found) and found.sent.get(version) == night
}

// A saved list, for any night, had the server install the version.
pub spec fn was_ever_sent(memory: Memory, server: Str, package: Str, version: Str) -> Bool {
  installation_of(memory, server, package) is some(found)
    and (found.sent.has(version) or found.delivered.has(version))
}

// An earlier run has sent the server an installation for this night.
pub spec fn had_place(memory: Memory, server: Str, night: Date) -> Bool {
  opaque
  any package: Text, version: Text { was_sent(memory, server, package, version, night) }
}

pub spec fn is_destination(memory: Memory, package: Str, version: Str) -> Bool {
  memory.destinations.get(package) is some(versions) and versions.has(version)
}

// The memory has each listed server down for this night, with its order and its job's destination.
pub spec fn records(memory: Memory, decisions: [Decision], night: Date) -> Bool {
  every decision in decisions {
    job = decision.job
    if decision.hold is none {
      was_listed(memory, job.server, night) and match job.action {
        :install => was_sent(memory, job.server, job.package, job.version, night)
          and is_destination(memory, job.package, job.version)
        :roll_back => if decision.target is some(to) { is_destination(memory, job.package, to) }
      }
    }
  }
}

// This night's orders are those that it had, and the installations on this list.
pub spec fn adds_orders(
  earlier: Memory,
  later: Memory,
  decisions: [Decision],
  night: Date,
) -> Bool {
  opaque
  every server: Text, package: Text, version: Text {
    was_sent(later, server, package, version, night)
      == (was_sent(earlier, server, package, version, night) or any decision in decisions {
        replaces(decision, server, package) and decision.job.version == version
      })
  }
}

// The same versions were sent to the same servers for this night, so the same places are taken.
pub spec fn have_same_orders(one: Memory, other: Memory, night: Date) -> Bool {
  opaque
  every server: Text, package: Text, version: Text {
    was_sent(one, server, package, version, night)
      == was_sent(other, server, package, version, night)
  }
}

// ## What has to stay

// Nothing is forgotten that keeps a withdrawn patch off, a suspected one held or partners apart, or
// that a blame is judged by.
pub spec fn keeps(earlier: Memory, later: Memory) -> Bool {
  (every each in earlier.blames { later.blames.has(each) })
    and (every server: Text, night: Date {
      if was_listed(earlier, server, night) { was_listed(later, server, night) }
    })
    and (every package: Text, version: Text {
      if is_destination(earlier, package, version) { is_destination(later, package, version) }
    })
    and (every server: Text, package: Text, version: Text {
      if was_ever_sent(earlier, server, package, version) {
        was_ever_sent(later, server, package, version)
      }
    })
    and every server: Text, package: Text, version: Text {
      if was_given(earlier, server, package, version) { was_given(later, server, package, version) }
    }
}

// They have the same reports, incidents and blames.
pub spec fn have_same_facts(one: Memory, other: Memory) -> Bool {
  identical(one.incidents, other.incidents)
    and identical(one.blames, other.blames)
    and (every server: Text, day: Int {
      was_heard(one, server, day) == was_heard(other, server, day)
    })
    and every server: Text, package: Text {
      installation_of(one, server, package)?.current
          == installation_of(other, server, package)?.current
        and identical(
          installation_of(one, server, package)?.earlier,
          installation_of(other, server, package)?.earlier,
        )
    }
}
