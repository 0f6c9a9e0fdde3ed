// The terms for claims about a night's decisions: what may be listed, what has to be, and why the
// rest is held. The terms for other subjects are in the files whose names end in _rules.
//
// Nothing in these files runs. The terms of a rule read fields, and don't call the helpers that the
// code uses, so that a slip in one can't change the rule. The exceptions are a Stint's days, which
// have claims of their own, and the order of versions, which is only tested.
import time { Date }
import ./memory { Blame, Memory }
import ./memory_rules {
  has_open_incident, installation_of, is_broken, is_broken_by, is_open, is_silent, is_suspect,
  is_unwell, is_withdrawn, may_have, runs, was_given,
}
import ./plan { Ailment, Decision, Job, Reason }
import ./site { Freeze, Group, Name, Patch, Site }
import ./versions
import ./window_rules { is_in_its_window, is_night_of, tells_of_window, window_of }

// ## How far a patch has come

pub spec fn takes(server: Str, patch: Patch) -> Bool {
  patch.servers is none or (patch.servers is some(names) and names.has(server))
}

// The server has this very version, and has reported it on that many days after its confirmation
// and after all trouble.
pub spec fn has_waited(memory: Memory, server: Str, patch: Patch, days: Int) -> Bool {
  installation_of(memory, server, patch.package) is some(found)
    and found.current.version == patch.version
    and days <= found.current.reports_after(found.current.confirmed())
    and if memory.incidents.get(server) is some(logs) {
      every _, log in logs {
        match log.trouble {
          :open => days <= 0
          :resolved(closed) => days <= found.current.reports_after(closed)
            and if log.last_open is some(morning) { days <= found.current.reports_after(morning) }
        }
      }
    }
}

pub spec fn has_finished(memory: Memory, group: Group, patch: Patch) -> Bool {
  every server in group.servers {
    if takes(server, patch) { has_waited(memory, server, patch, group.wait_days) }
  }
}

// Every earlier group has finished with the very version that the job installs.
pub spec fn is_due(site: Site, memory: Memory, job: Job, patch: Patch) -> Bool {
  patch.package == job.package
    and patch.version == job.version
    and takes(job.server, patch)
    and job.group < site.groups.size
    and every index in 0..job.group { has_finished(memory, site.groups[index], patch) }
}

// No open incident holds the patch, and the groups before this one have finished with it.
pub spec fn is_cleared(site: Site, memory: Memory, patch: Patch, group: Int) -> Bool {
  not is_suspect(memory, patch.package, patch.version) and every index, earlier in site.groups {
    if index < group { has_finished(memory, earlier, patch) }
  }
}

// ## Freezes

pub spec fn stops(site: Site, freeze: Freeze, job: Job, night: Date) -> Bool {
  job.group < site.groups.size
    and freeze.first_night <= night <= freeze.last_night
    and (freeze.groups is none
      or (freeze.groups is some(names) and names.has(site.groups[job.group].name)))
    and (job.action is :install or not freeze.allows_rollbacks)
}

pub spec fn breaks_freeze(site: Site, job: Job, night: Date) -> Bool {
  any freeze in site.freezes { stops(site, freeze, job, night) }
}

// ## Partners

pub spec fn are_partners(site: Site, a: Str, b: Str) -> Bool {
  a != b and any members in site.backups {
    (any x in members { x == a }) and (any y in members { y == b })
  }
}

// Every server that backs this one up can stand in for it.
pub spec fn has_cover(site: Site, memory: Memory, server: Str, day: Date) -> Bool {
  every other: Text {
    if are_partners(site, server, other) { not is_unwell(memory, other, day) }
  }
}

// No partner is worse off than the server, where broken is worse than silent.
pub spec fn may_roll_back(site: Site, memory: Memory, server: Str, day: Date) -> Bool {
  is_broken(memory, server)
    or has_cover(site, memory, server, day)
    or (is_silent(memory, server, day) and every other: Text {
      if are_partners(site, server, other) { not is_broken(memory, other) }
    })
}

// No listed server has a partner on this list, or on an earlier one for the same night.
pub spec fn keeps_partners_apart(site: Site, decisions: [Decision], earlier: Set<Text>) -> Bool {
  every one in decisions {
    if one.hold is none {
      (every other in decisions {
        other.hold is not none or not are_partners(site, one.job.server, other.job.server)
      }) and every server in earlier { not are_partners(site, one.job.server, server) }
    }
  }
}

// A server that may be all that keeps a service up is left alone, whatever job it has.
pub spec fn spares_stand_ins(site: Site, memory: Memory, decisions: [Decision]) -> Bool {
  every decision in decisions {
    if decision.hold is none and not is_broken(memory, decision.job.server) {
      every other: Text {
        if are_partners(site, decision.job.server, other) { not is_broken(memory, other) }
      }
    }
  }
}

// ## What may be listed

pub spec fn is_in_its_group(site: Site, job: Job) -> Bool {
  job.group < site.groups.size
    and any server in site.groups[job.group].servers { server == job.server }
}

// The server has reported this very package today, in a version that the patch may replace, and
// has no open incident.
pub spec fn is_ready(memory: Memory, server: Str, patch: Patch, day: Date) -> Bool {
  installation_of(memory, server, patch.package) is some(found)
    and found.current.last_report() == day
    and (patch.allows_downgrade or not versions.is_newer(found.current.version, patch.version))
    and not has_open_incident(memory, server)
}

// What has to be true of each job on a work list, taken by itself.
pub spec fn is_allowed(site: Site, memory: Memory, job: Job, night: Date) -> Bool {
  is_in_its_group(site, job) and not breaks_freeze(site, job, night) and match job.action {
    :install => not is_withdrawn(memory, job.package, job.version)
      and not is_suspect(memory, job.package, job.version)
      and has_cover(site, memory, job.server, night)
      and is_in_its_window(site, job.server, night)
      and any patch in site.patches {
        is_due(site, memory, job, patch) and is_ready(memory, job.server, patch, night)
      }
    :roll_back => is_withdrawn(memory, job.package, job.version)
      and may_have(memory, job.server, job.package, job.version)
      and may_roll_back(site, memory, job.server, night)
  }
}

pub spec fn are_allowed(site: Site, memory: Memory, decisions: [Decision], night: Date) -> Bool {
  every decision in decisions {
    if decision.hold is none { is_allowed(site, memory, decision.job, night) }
  }
}

// ## What has to be listed or held

pub spec fn needs(memory: Memory, server: Str, patch: Patch) -> Bool {
  takes(server, patch)
    and not runs(memory, server, patch.package, patch.version)
    and not is_withdrawn(memory, patch.package, patch.version)
}

pub spec fn installs(job: Job, server: Str, patch: Patch) -> Bool {
  job.action is :install
    and job.server == server
    and job.package == patch.package
    and job.version == patch.version
}

// Each of the servers that needs the patch is either listed for it or held.
pub spec fn accounts_for(
  memory: Memory,
  decisions: [Decision],
  servers: [Name],
  patch: Patch,
) -> Bool {
  every server in servers {
    if needs(memory, server, patch) {
      any decision in decisions { installs(decision.job, server, patch) }
    }
  }
}

pub spec fn leaves_nobody_out(site: Site, memory: Memory, decisions: [Decision]) -> Bool {
  every patch in site.patches {
    every group in site.groups { accounts_for(memory, decisions, group.servers, patch) }
  }
}

pub spec fn rolls_back(job: Job, server: Str, blame: Blame) -> Bool {
  job.action is :roll_back
    and job.server == server
    and job.package == blame.package
    and job.version == blame.version
}

// Installing another version of the package takes a withdrawn one off too.
pub spec fn replaces(decision: Decision, server: Str, package: Str) -> Bool {
  decision.hold is none
    and decision.job.action is :install
    and decision.job.server == server
    and decision.job.package == package
}

// Each of the servers that may have the withdrawn version is listed to be rid of it, or is held.
pub spec fn recalls(memory: Memory, decisions: [Decision], servers: [Name], blame: Blame) -> Bool {
  every server in servers {
    if may_have(memory, server, blame.package, blame.version) {
      any decision in decisions {
        rolls_back(decision.job, server, blame) or replaces(decision, server, blame.package)
      }
    }
  }
}

pub spec fn recalls_everywhere(site: Site, memory: Memory, decisions: [Decision]) -> Bool {
  every blame in memory.blames {
    every group in site.groups { recalls(memory, decisions, group.servers, blame) }
  }
}

// ## The reasons for a hold

pub spec fn suffers(memory: Memory, server: Str, ailment: Ailment, day: Date) -> Bool {
  match ailment {
    :silent => is_silent(memory, server, day)
    :incident(id) => is_broken_by(memory, server, id)
  }
}

// What the reason says is true, and the rules let it stop an installation of this patch.
pub spec fn stops_installation(
  site: Site,
  memory: Memory,
  job: Job,
  patch: Patch,
  reason: Reason,
  night: Date,
) -> Bool {
  opaque
  found = installation_of(memory, job.server, patch.package)
  match reason {
    :suspected(cause) => is_open(memory, cause.server, cause.incident)
      and was_given(memory, cause.server, patch.package, patch.version)
    :earlier_group(name) => any index, group in site.groups {
      index < job.group and group.name == name and not has_finished(memory, group, patch)
    }
    :frozen(freeze) => site.freezes.has(freeze) and stops(site, freeze, job, night)
    :no_report => found?.current.last_report() != night
    :has_newer(version) => runs(memory, job.server, patch.package, version)
      and versions.is_newer(version, patch.version)
      and not patch.allows_downgrade
    :incident(id) => is_open(memory, job.server, id)
    :partner_unwell(partner, ailment) =>
      are_partners(site, job.server, partner) and suffers(memory, partner, ailment, night)
    :outside_window(name, next) => window_of(site, job.server) is some(at)
      and not is_night_of(site.windows[at], night)
      and tells_of_window(site, job, name, next, night)
    :partner_listed(_) | :window_full(_, _) => false  // These depend on the whole list.
  }
}

// The reason names a partner that's worse off than the server.
pub spec fn waits_for_partner(
  site: Site,
  memory: Memory,
  server: Str,
  reason: Reason,
  night: Date,
) -> Bool {
  reason is :partner_unwell(partner, ailment)
    and are_partners(site, server, partner)
    and suffers(memory, partner, ailment, night)
    and not is_broken(memory, server)
    and (ailment is :incident(_) or not is_silent(memory, server, night))
}

pub spec fn stops_rollback(
  site: Site,
  memory: Memory,
  job: Job,
  reason: Reason,
  night: Date,
) -> Bool {
  match reason {
    :frozen(freeze) => site.freezes.has(freeze) and stops(site, freeze, job, night)
    else => waits_for_partner(site, memory, job.server, reason, night)
  }
}

// The job needs doing, and any reason for holding it is true.
pub spec fn is_founded(site: Site, memory: Memory, job: Job, hold: Reason?, night: Date) -> Bool {
  opaque
  is_in_its_group(site, job) and match job.action {
    :install => any patch in site.patches {
      installs(job, job.server, patch)
        and needs(memory, job.server, patch)
        and if hold is some(reason) { stops_installation(site, memory, job, patch, reason, night) }
    }
    :roll_back => is_withdrawn(memory, job.package, job.version)
      and may_have(memory, job.server, job.package, job.version)
      and if hold is some(reason) { stops_rollback(site, memory, job, reason, night) }
  }
}

pub spec fn are_founded(site: Site, memory: Memory, decisions: [Decision], night: Date) -> Bool {
  every decision in decisions { is_founded(site, memory, decision.job, decision.hold, night) }
}

// The job is held for a partner that's on this list, or was on an earlier one for the same night.
pub spec fn waits_its_turn(
  site: Site,
  decision: Decision,
  decisions: [Decision],
  earlier: Set<Text>,
) -> Bool {
  decision.hold is some(:partner_listed(partner))
    and are_partners(site, decision.job.server, partner)
    and (earlier.has(partner)
      or any other in decisions { other.hold is none and other.job.server == partner })
}

// The job is held for its window's places, and nothing else stands in its way. Whether the window
// really is full is for `shares_places` to say.
pub spec fn waits_for_a_place(
  site: Site,
  memory: Memory,
  decision: Decision,
  decisions: [Decision],
  earlier: Set<Text>,
  night: Date,
) -> Bool {
  job = decision.job
  decision.hold is some(:window_full(name, next))
    and job.action is :install
    and tells_of_window(site, job, name, next, night)
    and is_allowed(site, memory, job, night)
    and (every server in earlier { not are_partners(site, job.server, server) })
    and every other in decisions {
      other.hold is not none or not are_partners(site, job.server, other.job.server)
    }
}

// Nothing is held without cause, so a patch does advance once it may.
pub spec fn are_explained(
  site: Site,
  memory: Memory,
  decisions: [Decision],
  earlier: Set<Text>,
  night: Date,
) -> Bool {
  every decision in decisions {
    is_founded(site, memory, decision.job, decision.hold, night)
      or (is_founded(site, memory, decision.job, none, night)
        and (waits_its_turn(site, decision, decisions, earlier)
          or waits_for_a_place(site, memory, decision, decisions, earlier, night)))
  }
}
