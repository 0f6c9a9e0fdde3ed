// The terms for claims about incidents.csv. They're a part of its module, to see the private rows.
part of incidents

// ## What the rows do to the memory

spec fn Row.blames(self, package: Str, version: Str) -> Bool {
  @status is :caused_by_patch and @package == package and @version == version
}

spec fn Row.states(self, blame: Blame) -> Bool {
  @blames(blame.package, blame.version) and @id == blame.incident and @server == blame.server
}

spec fn Row.is_in(self, memory: Memory) -> Bool {
  trouble = memory_rules.trouble(memory, @server, @id)
  match @status {
    :open => trouble is some(:open)
    :resolved => trouble is some(:resolved(closed)) and @closed == closed
    :unrelated => trouble is none
    :caused_by_patch => trouble is none and any each in memory.blames { @states(each) }
  }
}

// Each row is in the later memory, and no other incident has changed or version been withdrawn.
spec fn account_for(rows: [Row], earlier: Memory, later: Memory) -> Bool {
  (every row in rows { row.is_in(later) })
    and (every server: Text, id: Text {
      memory_rules.trouble(later, server, id) == memory_rules.trouble(earlier, server, id)
        or any row in rows { row.server == server and row.id == id }
    })
    and every each in later.blames {
      earlier.blames.has(each) or any row in rows { row.states(each) }
    }
}

pub spec fn Incidents.account_for(self, earlier: Memory, later: Memory) -> Bool {
  account_for(@rows, earlier, later)
}

// A row that's closed with a package and a version says that this version did harm.
spec fn Row.lets_blamed_version_go(self, memory: Memory) -> Bool {
  @status is :resolved | :caused_by_patch
    and @package is some(package)
    and @version is some(version)
    and not memory_rules.is_withdrawn(memory, package, version)
}

// ## Which files are accepted

// The version is withdrawn once these rows have been taken in.
spec fn ends_withdrawn(rows: [Row], memory: Memory, package: Str, version: Str) -> Bool {
  memory_rules.is_withdrawn(memory, package, version)
    or any row in rows { row.blames(package, version) }
}

spec fn has_the_withdrawn(withdrawals: Withdrawals, rows: [Row], memory: Memory) -> Bool {
  every package: Text, version: Text {
    withdrawals.has((package, version)) == ends_withdrawn(rows, memory, package, version)
  }
}

// The row has what its status needs, and its server and any version that it blames are known.
spec fn Row.is_sound(self, site: Site, memory: Memory, today: Date) -> Bool {
  has_known_server = memory.servers.has(@server) or any group in site.groups {
    any server in group.servers { server == @server }
  }

  match @status {
    :unrelated => true
    :open => has_known_server
    :resolved => has_known_server and @closed is some(closed) and closed <= today
    :caused_by_patch => has_known_server
      and @package is some(package)
      and @version is some(version)
      and (memory_rules.knows(memory, package, version)
        or memory_rules.is_withdrawn(memory, package, version)
        or any patch in site.patches { patch.package == package and patch.version == version })
  }
}

// The server has moved on to the package's patch, and these rows don't withdraw that.
spec fn stays_moved_on(rows: [Row], site: Site, memory: Memory, server: Str, package: Str) -> Bool {
  memory_rules.has_moved_on(site, memory, server, package)
    and memory_rules.installation_of(memory, server, package) is some(found)
    and not ends_withdrawn(rows, memory, package, found.current.version)
}

// It's a resolved row that names a version, which these rows leave in use.
spec fn Row.names_live_version(self, rows: [Row], memory: Memory) -> Bool {
  @status is :resolved
    and @package is some(package)
    and @version is some(version)
    and not ends_withdrawn(rows, memory, package, version)
}

// Each version that the rows newly withdraw is blamed on a server that hasn't moved on.
spec fn are_credible(rows: [Row], site: Site, memory: Memory) -> Bool {
  every package: Text, version: Text {
    if ends_withdrawn(rows, memory, package, version)
        and not memory_rules.is_withdrawn(memory, package, version) {
      any row in rows {
        row.blames(package, version) and not stays_moved_on(rows, site, memory, row.server, package)
      }
    }
  }
}

spec fn are_acceptable(rows: [Row], site: Site, memory: Memory, today: Date) -> Bool {
  (every row in rows {
    row.is_sound(site, memory, today) and not row.names_live_version(rows, memory)
  }) and are_credible(rows, site, memory)
}

// ## Steps for the proofs

// They're the rows' blames of the versions that weren't withdrawn before.
spec fn are_the_new_blames(blames: [Blame], rows: [Row], memory: Memory) -> Bool {
  every blame: Blame {
    blames.has(blame)
      == (not memory_rules.is_withdrawn(memory, blame.package, blame.version)
        and any row in rows { row.states(blame) })
  }
}

// Each of the blamed versions has a server that hasn't moved on.
spec fn have_witnesses(
  blames: [Blame],
  site: Site,
  memory: Memory,
  withdrawals: Withdrawals,
) -> Bool {
  every blame in blames {
    any other in blames {
      other.key() == blame.key() and not has_moved_on(other, site, memory, withdrawals)
    }
  }
}

proof fn judging_new_blames_is_enough(
  blames: [Blame],
  rows: [Row],
  site: Site,
  memory: Memory,
  withdrawals: Withdrawals,
) {
  require are_the_new_blames(blames, rows, memory), has_the_withdrawn(withdrawals, rows, memory)
  claim have_witnesses(blames, site, memory, withdrawals) == are_credible(rows, site, memory)

  prove every blame in blames {
    has_moved_on(blame, site, memory, withdrawals)
      == stays_moved_on(rows, site, memory, blame.server, blame.package)
  }

  prove every row in rows {
    if row.blame() is some(blame)
        and not memory_rules.is_withdrawn(memory, blame.package, blame.version) {
      blames.has(blame)
    }
  }
}

// What `are_acceptable` foresees of the blames is true of the memory that has taken them in.
proof fn blames_are_credible(rows: [Row], site: Site, earlier: Memory, later: Memory, today: Date) {
  require are_acceptable(rows, site, earlier, today), account_for(rows, earlier, later)
  require identical(later.servers, earlier.servers)
  require every blame in earlier.blames { later.blames.has(blame) }
  claim every blame in later.blames {
    memory_rules.is_withdrawn(earlier, blame.package, blame.version)
      or memory_rules.is_credibly_blamed(site, later, blame.package, blame.version)
  }

  prove every package: Text, version: Text {
    memory_rules.is_withdrawn(later, package, version)
      == ends_withdrawn(rows, earlier, package, version)
  }

  prove every server: Text, package: Text {
    if memory_rules.has_moved_on(site, later, server, package) {
      stays_moved_on(rows, site, earlier, server, package)
    }
  }
}
