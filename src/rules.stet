// The rules of NOTES.md as terms for the claims on `plan.decide`. Nothing here runs. The terms read
// fields, and don't call the helpers that the code uses, so that a slip in one can't change a rule.
// The exceptions are a Stint's first and last days, which have claims of their own, and the order
// of versions, which is only tested.
import time { Date }
import ./installation { Installation }
import ./memory { Memory, Withdrawal }
import ./plan { Ailment, Decision, Job, Reason }
import ./site { Freeze, Group, Name, Patch, Site, Window }
import ./versions

pub spec fn takes(server: Str, patch: Patch) -> Bool {
  patch.servers is none or (patch.servers is some(names) and names.has(server))
}

pub spec fn installation_of(memory: Memory, server: Str, package: Str) -> Installation? {
  log = memory.servers.get(server) else return none
  log.packages.get(package)
}

pub spec fn runs(memory: Memory, server: Str, package: Str, version: Str) -> Bool {
  installation_of(memory, server, package) is some(found) and found.current.version == version
}

// The server has had the version, or was sent it.
pub spec fn was_given(memory: Memory, server: Str, package: Str, version: Str) -> Bool {
  installation_of(memory, server, package) is some(found)
    and (found.current.version == version
      or found.earlier.has(version)
      or found.sent.has(version)
      or found.replaced.has(version))
}

// The server has this very version, and has reported it on that many days after its confirmation
// and after all trouble.
pub spec fn has_waited(memory: Memory, server: Str, patch: Patch, days: Int) -> Bool {
  installation_of(memory, server, patch.package) is some(found)
    and found.current.version == patch.version
    and days <= found.current.reports_after(found.current.confirmed())
    and if memory.incidents.get(server) is some(logs) {
      every _, log in logs {
        match log.trouble {
          :open => days <= 0
          :resolved(closed) => days <= found.current.reports_after(closed)
            and if log.last_open is some(morning) { days <= found.current.reports_after(morning) }
        }
      }
    }
}

pub spec fn has_finished(memory: Memory, group: Group, patch: Patch) -> Bool {
  every server in group.servers {
    if takes(server, patch) { has_waited(memory, server, patch, group.wait_days) }
  }
}

pub spec fn is_in_its_group(site: Site, job: Job) -> Bool {
  job.group < site.groups.size
    and any server in site.groups[job.group].servers { server == job.server }
}

// Every earlier group has finished with the very version that the job installs.
pub spec fn is_due(site: Site, memory: Memory, job: Job, patch: Patch) -> Bool {
  patch.package == job.package
    and patch.version == job.version
    and takes(job.server, patch)
    and job.group < site.groups.size
    and every index in 0..job.group { has_finished(memory, site.groups[index], patch) }
}

pub spec fn is_withdrawn(memory: Memory, package: Str, version: Str) -> Bool {
  any each in memory.withdrawals { each.package == package and each.version == version }
}

pub spec fn are_the_withdrawn(memory: Memory, withdrawn: Set<(Text, Text)>) -> Bool {
  every package: Text, version: Text {
    withdrawn.has((package, version)) == is_withdrawn(memory, package, version)
  }
}

pub spec fn is_suspect(memory: Memory, package: Str, version: Str) -> Bool {
  any server, logs in memory.incidents {
    was_given(memory, server, package, version) and any _, log in logs { log.trouble is :open }
  }
}

pub spec fn stops(site: Site, freeze: Freeze, job: Job, night: Date) -> Bool {
  job.group < site.groups.size
    and freeze.first_night <= night <= freeze.last_night
    and (freeze.groups is none
      or (freeze.groups is some(names) and names.has(site.groups[job.group].name)))
    and (job.action is :install or not freeze.allows_rollbacks)
}

pub spec fn breaks_freeze(site: Site, job: Job, night: Date) -> Bool {
  any freeze in site.freezes { stops(site, freeze, job, night) }
}

// It's the version last reported, or it was sent and there has been no report since.
pub spec fn may_have(memory: Memory, server: Str, package: Str, version: Str) -> Bool {
  installation_of(memory, server, package) is some(found)
    and (found.current.version == version
      or (found.sent.get(version) is some(night) and night >= found.current.last_report()))
}

pub spec fn is_silent(memory: Memory, server: Str, day: Date) -> Bool {
  not (memory.servers.get(server) is some(log) and log.last_report == day)
}

pub spec fn has_open_incident(memory: Memory, server: Str) -> Bool {
  memory.incidents.get(server) is some(logs) and any _, log in logs { log.trouble is :open }
}

// A withdrawn version caused an incident on the server, and may still be there.
pub spec fn is_harmed(memory: Memory, server: Str, by: Withdrawal) -> Bool {
  by.server == server and may_have(memory, server, by.package, by.version)
}

// Someone has reported trouble on the server. A missing report doesn't show that.
pub spec fn is_broken(memory: Memory, server: Str) -> Bool {
  has_open_incident(memory, server)
    or any each in memory.withdrawals { is_harmed(memory, server, each) }
}

pub spec fn is_unwell(memory: Memory, server: Str, day: Date) -> Bool {
  is_silent(memory, server, day) or is_broken(memory, server)
}

// Every server that backs this one up can stand in for it.
pub spec fn has_cover(site: Site, memory: Memory, server: Str, day: Date) -> Bool {
  every other: Text {
    if are_partners(site, server, other) { not is_unwell(memory, other, day) }
  }
}

// No partner is worse off than the server, where broken is worse than silent.
pub spec fn may_roll_back(site: Site, memory: Memory, server: Str, day: Date) -> Bool {
  is_broken(memory, server)
    or has_cover(site, memory, server, day)
    or (is_silent(memory, server, day) and every other: Text {
      if are_partners(site, server, other) { not is_broken(memory, other) }
    })
}

// The server has reported this very package today, in a version that the patch may replace, and
// has no open incident.
pub spec fn is_ready(memory: Memory, server: Str, patch: Patch, day: Date) -> Bool {
  installation_of(memory, server, patch.package) is some(found)
    and found.current.last_report() == day
    and (patch.allows_downgrade or not versions.is_newer(found.current.version, patch.version))
    and not has_open_incident(memory, server)
}

// The position of the window that names the server, or else of the one that names its group.
pub spec fn window_of(site: Site, server: Str) -> Int? {
  opaque

  claim if result is some(at) { 0 <= at < site.windows.size }

  own = site.windows.find_where(window => lists(window.servers, server))
  if own is not none { return own }
  group = site.groups.first_where(each => lists(each.servers, server)) else return none
  site.windows.find_where(window => lists(window.groups, group.name))
}

pub spec fn lists(names: List<Name>?, name: Str) -> Bool {
  names is some(given) and any each in given { each == name }
}

pub spec fn is_night_of(window: Window, night: Date) -> Bool {
  opaque
  name = match night.weekday() {
    1 => "mon"
    2 => "tue"
    3 => "wed"
    4 => "thu"
    5 => "fri"
    6 => "sat"
    else => "sun"
  }

  lists(window.nights, name)
    and if window.weeks is some(weeks) {
      any week in weeks { 7 * (week - 1) < night.day <= 7 * week }
    }
}

pub spec fn is_in_its_window(site: Site, server: Str, night: Date) -> Bool {
  if window_of(site, server) is some(at) { is_night_of(site.windows[at], night) }
}

pub spec fn is_frozen(site: Site, group: Str, night: Date) -> Bool {
  any freeze in site.freezes {
    freeze.first_night <= night <= freeze.last_night
      and (freeze.groups is none or (freeze.groups is some(names) and names.has(group)))
  }
}

pub spec fn is_usable(site: Site, window: Window, group: Str, night: Date) -> Bool {
  is_night_of(window, night) and not is_frozen(site, group, night)
}

// It's the first usable night after today, or none if the calendar has none.
pub spec fn is_next_open(site: Site, window: Window, group: Str, next: Date?, today: Date) -> Bool {
  opaque
  (if next is some(first) { first > today and is_usable(site, window, group, first) })
    and every night: Date {
      if night > today and is_usable(site, window, group, night) {
        next is some(first) and first <= night
      }
    }
}

// Each entry is that night for a window and a group, which go by their positions.
pub spec fn are_next_nights(site: Site, nights: Map<(Size, Size), Date?>, today: Date) -> Bool {
  every key, next in nights {
    key.0 < site.windows.size
      and key.1 < site.groups.size
      and is_next_open(site, site.windows[key.0], site.groups[key.1].name, next, today)
  }
}

// There's an entry for each of these servers of the group that has a window.
pub spec fn has_next_nights(
  site: Site,
  nights: Map<(Size, Size), Date?>,
  group: Size,
  servers: [Name],
) -> Bool {
  every server in servers {
    if window_of(site, server) is some(at) { nights.has((at, group)) }
  }
}

// A reason has the name of the server's window, and its next night for the server's group.
pub spec fn tells_of_window(site: Site, job: Job, name: Str, next: Date?, today: Date) -> Bool {
  window_of(site, job.server) is some(at)
    and site.windows[at].name == name
    and job.group < site.groups.size
    and is_next_open(site, site.windows[at], site.groups[job.group].name, next, today)
}

// What has to be true of each job on a work list, taken by itself.
pub spec fn is_allowed(site: Site, memory: Memory, job: Job, night: Date) -> Bool {
  is_in_its_group(site, job) and not breaks_freeze(site, job, night) and match job.action {
    :install => not is_withdrawn(memory, job.package, job.version)
      and not is_suspect(memory, job.package, job.version)
      and has_cover(site, memory, job.server, night)
      and is_in_its_window(site, job.server, night)
      and any patch in site.patches {
        is_due(site, memory, job, patch) and is_ready(memory, job.server, patch, night)
      }
    :roll_back => is_withdrawn(memory, job.package, job.version)
      and may_have(memory, job.server, job.package, job.version)
      and may_roll_back(site, memory, job.server, night)
  }
}

pub spec fn are_allowed(site: Site, memory: Memory, decisions: [Decision], night: Date) -> Bool {
  every decision in decisions {
    if decision.hold is none { is_allowed(site, memory, decision.job, night) }
  }
}

pub spec fn are_partners(site: Site, a: Str, b: Str) -> Bool {
  a != b and any members in site.backups {
    (any x in members { x == a }) and (any y in members { y == b })
  }
}

// No listed server has a partner on this list, or on an earlier one for the same night.
pub spec fn keeps_partners_apart(site: Site, decisions: [Decision], earlier: Set<Text>) -> Bool {
  every one in decisions {
    if one.hold is none {
      (every other in decisions {
        other.hold is not none or not are_partners(site, one.job.server, other.job.server)
      }) and every server in earlier { not are_partners(site, one.job.server, server) }
    }
  }
}

// A server that may be all that keeps a service up is left alone, whatever job it has.
pub spec fn spares_stand_ins(site: Site, memory: Memory, decisions: [Decision]) -> Bool {
  every decision in decisions {
    if decision.hold is none and not is_broken(memory, decision.job.server) {
      every other: Text {
        if are_partners(site, decision.job.server, other) { not is_broken(memory, other) }
      }
    }
  }
}

pub spec fn needs(memory: Memory, server: Str, patch: Patch) -> Bool {
  takes(server, patch)
    and not runs(memory, server, patch.package, patch.version)
    and not is_withdrawn(memory, patch.package, patch.version)
}

pub spec fn installs(job: Job, server: Str, patch: Patch) -> Bool {
  job.action is :install
    and job.server == server
    and job.package == patch.package
    and job.version == patch.version
}

// Each of the servers that needs the patch is either listed for it or held.
pub spec fn accounts_for(
  memory: Memory,
  decisions: [Decision],
  servers: [Name],
  patch: Patch,
) -> Bool {
  every server in servers {
    if needs(memory, server, patch) {
      any decision in decisions { installs(decision.job, server, patch) }
    }
  }
}

pub spec fn leaves_nobody_out(site: Site, memory: Memory, decisions: [Decision]) -> Bool {
  every patch in site.patches {
    every group in site.groups { accounts_for(memory, decisions, group.servers, patch) }
  }
}

pub spec fn rolls_back(job: Job, server: Str, withdrawal: Withdrawal) -> Bool {
  job.action is :roll_back
    and job.server == server
    and job.package == withdrawal.package
    and job.version == withdrawal.version
}

// Installing another version of the package takes a withdrawn one off too.
pub spec fn replaces(decision: Decision, server: Str, package: Str) -> Bool {
  decision.hold is none
    and decision.job.action is :install
    and decision.job.server == server
    and decision.job.package == package
}

// Each of the servers that may have the withdrawn version is listed to be rid of it, or is held.
pub spec fn recalls(
  memory: Memory,
  decisions: [Decision],
  servers: [Name],
  withdrawal: Withdrawal,
) -> Bool {
  every server in servers {
    if may_have(memory, server, withdrawal.package, withdrawal.version) {
      any decision in decisions {
        rolls_back(decision.job, server, withdrawal)
          or replaces(decision, server, withdrawal.package)
      }
    }
  }
}

pub spec fn recalls_everywhere(site: Site, memory: Memory, decisions: [Decision]) -> Bool {
  every withdrawal in memory.withdrawals {
    every group in site.groups { recalls(memory, decisions, group.servers, withdrawal) }
  }
}

pub spec fn is_open(memory: Memory, server: Str, incident: Str) -> Bool {
  memory.incidents.get(server) is some(logs) and logs.get(incident)?.trouble is some(:open)
}

pub spec fn is_broken_by(memory: Memory, server: Str, incident: Str) -> Bool {
  is_open(memory, server, incident) or any each in memory.withdrawals {
    each.incident == incident and is_harmed(memory, server, each)
  }
}

// It has just the servers that are broken, each with an incident that makes it so.
pub spec fn are_the_broken(memory: Memory, incidents: Map<Text, Text>) -> Bool {
  every server: Text {
    if incidents.get(server) is some(id) {
      is_broken_by(memory, server, id)
    } else {
      not is_broken(memory, server)
    }
  }
}

pub spec fn suffers(memory: Memory, server: Str, ailment: Ailment, day: Date) -> Bool {
  match ailment {
    :silent => is_silent(memory, server, day)
    :incident(id) => is_broken_by(memory, server, id)
  }
}

// What the reason says is true, and the rules let it stop an installation of this patch.
pub spec fn stops_installation(
  site: Site,
  memory: Memory,
  job: Job,
  patch: Patch,
  reason: Reason,
  night: Date,
) -> Bool {
  opaque
  found = installation_of(memory, job.server, patch.package)
  match reason {
    :suspected(cause) => is_open(memory, cause.server, cause.incident)
      and was_given(memory, cause.server, patch.package, patch.version)
    :earlier_group(name) => any index, group in site.groups {
      index < job.group and group.name == name and not has_finished(memory, group, patch)
    }
    :frozen(freeze) => site.freezes.has(freeze) and stops(site, freeze, job, night)
    :no_report => found?.current.last_report() != night
    :has_newer(version) => runs(memory, job.server, patch.package, version)
      and versions.is_newer(version, patch.version)
      and not patch.allows_downgrade
    :incident(id) => is_open(memory, job.server, id)
    :partner_unwell(partner, ailment) =>
      are_partners(site, job.server, partner) and suffers(memory, partner, ailment, night)
    :outside_window(name, next) => window_of(site, job.server) is some(at)
      and not is_night_of(site.windows[at], night)
      and tells_of_window(site, job, name, next, night)
    :partner_listed(_) | :window_full(_, _) => false  // These depend on the whole list.
  }
}

// The reason names a partner that's worse off than the server.
pub spec fn waits_for_partner(
  site: Site,
  memory: Memory,
  server: Str,
  reason: Reason,
  night: Date,
) -> Bool {
  reason is :partner_unwell(partner, ailment)
    and are_partners(site, server, partner)
    and suffers(memory, partner, ailment, night)
    and not is_broken(memory, server)
    and (ailment is :incident(_) or not is_silent(memory, server, night))
}

pub spec fn stops_rollback(
  site: Site,
  memory: Memory,
  job: Job,
  reason: Reason,
  night: Date,
) -> Bool {
  match reason {
    :frozen(freeze) => site.freezes.has(freeze) and stops(site, freeze, job, night)
    else => waits_for_partner(site, memory, job.server, reason, night)
  }
}

// The job needs doing, and any reason for holding it is true.
pub spec fn is_founded(site: Site, memory: Memory, job: Job, hold: Reason?, night: Date) -> Bool {
  opaque
  is_in_its_group(site, job) and match job.action {
    :install => any patch in site.patches {
      installs(job, job.server, patch)
        and needs(memory, job.server, patch)
        and if hold is some(reason) { stops_installation(site, memory, job, patch, reason, night) }
    }
    :roll_back => is_withdrawn(memory, job.package, job.version)
      and may_have(memory, job.server, job.package, job.version)
      and if hold is some(reason) { stops_rollback(site, memory, job, reason, night) }
  }
}

pub spec fn are_founded(site: Site, memory: Memory, decisions: [Decision], night: Date) -> Bool {
  every decision in decisions { is_founded(site, memory, decision.job, decision.hold, night) }
}

// The job is held for a partner that's on this list, or was on an earlier one for the same night.
pub spec fn waits_its_turn(
  site: Site,
  decision: Decision,
  decisions: [Decision],
  earlier: Set<Text>,
) -> Bool {
  decision.hold is some(:partner_listed(partner))
    and are_partners(site, decision.job.server, partner)
    and (earlier.has(partner)
      or any other in decisions { other.hold is none and other.job.server == partner })
}

// The job is held for its window's places, and nothing else stands in its way. Whether the window
// really is full is for `shares_places` to say.
pub spec fn waits_for_a_place(
  site: Site,
  memory: Memory,
  decision: Decision,
  decisions: [Decision],
  earlier: Set<Text>,
  night: Date,
) -> Bool {
  job = decision.job
  decision.hold is some(:window_full(name, next))
    and job.action is :install
    and tells_of_window(site, job, name, next, night)
    and is_allowed(site, memory, job, night)
    and (every server in earlier { not are_partners(site, job.server, server) })
    and every other in decisions {
      other.hold is not none or not are_partners(site, job.server, other.job.server)
    }
}

// Nothing is held without cause, so a patch does advance once it may.
pub spec fn are_explained(
  site: Site,
  memory: Memory,
  decisions: [Decision],
  earlier: Set<Text>,
  night: Date,
) -> Bool {
  every decision in decisions {
    is_founded(site, memory, decision.job, decision.hold, night)
      or (is_founded(site, memory, decision.job, none, night)
        and (waits_its_turn(site, decision, decisions, earlier)
          or waits_for_a_place(site, memory, decision, decisions, earlier, night)))
  }
}

// An earlier run has sent the server an installation for this night.
pub spec fn had_place(memory: Memory, server: Str, night: Date) -> Bool {
  opaque
  any package: Text, version: Text { was_sent(memory, server, package, version, night) }
}

pub spec fn is_listed_installation(decision: Decision) -> Bool {
  decision.hold is none and decision.job.action is :install
}

// For each window, it has just those of its servers that get an installation tonight, by this list
// or by an earlier one.
pub spec fn are_the_holders(
  site: Site,
  memory: Memory,
  decisions: [Decision],
  holders: [Set<Text>],
  night: Date,
) -> Bool {
  holders.size == site.windows.size and every at, servers in holders {
    every server: Text {
      servers.has(server)
        == (window_of(site, server) == at
          and (had_place(memory, server, night) or any decision in decisions {
            is_listed_installation(decision) and decision.job.server == server
          }))
    }
  }
}

// The server's window has no more holders than places.
pub spec fn is_within_limit(site: Site, holders: [Set<Text>], server: Str) -> Bool {
  if window_of(site, server) is some(at) and site.windows[at].max_servers is some(limit) {
    at < holders.size and holders[at].size <= limit
  }
}

// All the places in the server's window have gone to other servers.
pub spec fn is_shut_out(site: Site, holders: [Set<Text>], server: Str) -> Bool {
  window_of(site, server) is some(at)
    and site.windows[at].max_servers is some(limit)
    and at < holders.size
    and holders[at].size >= limit
    and not holders[at].has(server)
}

// The server has joined the holders in its window, if it wasn't one, and nothing else has changed.
pub spec fn gives_place(site: Site, before: [Set<Text>], after: [Set<Text>], server: Str) -> Bool {
  before.size == after.size and every at, servers in after {
    is_new = window_of(site, server) == at and not before[at].has(server)
    servers.size == before[at].size + Int(is_new) and every other: Text {
      servers.has(other) == (before[at].has(other) or (is_new and other == server))
    }
  }
}

// Counting tonight's earlier lists too, a window that gives out a new place stays within its limit,
// and one that's called full has none left.
pub spec fn shares_places(
  site: Site,
  memory: Memory,
  decisions: [Decision],
  holders: [Set<Text>],
  night: Date,
) -> Bool {
  are_the_holders(site, memory, decisions, holders, night) and every decision in decisions {
    server = decision.job.server
    (if is_listed_installation(decision) and not had_place(memory, server, night) {
      is_within_limit(site, holders, server)
    }) and if decision.hold is some(:window_full(_, _)) { is_shut_out(site, holders, server) }
  }
}

// The last version that the server reported in a row that wasn't replaced, of those that aren't
// withdrawn. It's none only if they all are.
pub spec fn is_last_good_version(memory: Memory, server: Str, package: Str, target: Text?) -> Bool {
  found = installation_of(memory, server, package) else return target is none
  if not is_withdrawn(memory, package, found.current.version) {
    return target == found.current.version
  }

  version = target
    else return every each, _ in found.earlier { is_withdrawn(memory, package, each) }
  not is_withdrawn(memory, package, version)
    and found.earlier.get(version) is some(day)
    and every other, other_day in found.earlier {
      is_withdrawn(memory, package, other) or other_day <= day
    }
}

// The server has the version, or had it in a row that wasn't replaced.
pub spec fn has_run(memory: Memory, server: Str, package: Str, version: Str) -> Bool {
  installation_of(memory, server, package) is some(found)
    and (found.current.version == version or found.earlier.has(version))
}

// The version is withdrawn, or the server had it only in a replaced row.
pub spec fn is_ruled_out(memory: Memory, server: Str, package: Str, version: Str) -> Bool {
  is_withdrawn(memory, package, version)
    or (installation_of(memory, server, package) is some(found)
      and found.replaced.has(version)
      and not has_run(memory, server, package, version))
}

// A site is refused if it has two entries for one package.
pub spec fn named_version(site: Site, package: Str) -> Str? {
  site.fallbacks.last_where(entry => entry.package == package)?.version
}

pub spec fn are_the_fallbacks(site: Site, fallbacks: Map<Text, Text>) -> Bool {
  every package: Text { fallbacks.get(package) == named_version(site, package) }
}

// No open incident holds the patch, and the groups before this one have finished with it.
pub spec fn is_cleared(site: Site, memory: Memory, patch: Patch, group: Int) -> Bool {
  not is_suspect(memory, patch.package, patch.version) and every index, earlier in site.groups {
    if index < group { has_finished(memory, earlier, patch) }
  }
}

// The version that's named for the package is a patch that can't go to this group yet.
pub spec fn is_named_too_early(site: Site, memory: Memory, package: Str, group: Int) -> Bool {
  0 <= group < site.groups.size and any patch in site.patches {
    patch.package == package
      and named_version(site, package) == patch.version
      and not is_cleared(site, memory, patch, group)
  }
}

// The rollback goes to the named version if that applies, and otherwise by the server's reports.
pub spec fn is_target(site: Site, memory: Memory, job: Job, target: Text?) -> Bool {
  if named_version(site, job.package) is some(named)
      and versions.is_newer(job.version, named)
      and not is_ruled_out(memory, job.server, job.package, named)
      and not is_named_too_early(site, memory, job.package, job.group) {
    target == named
  } else {
    is_last_good_version(memory, job.server, job.package, target)
  }
}

pub spec fn was_listed(memory: Memory, server: Str, night: Date) -> Bool {
  memory.nights.get(night) is some(servers) and servers.has(server)
}

pub spec fn was_sent(memory: Memory, server: Str, package: Str, version: Str, night: Date) -> Bool {
  installation_of(memory, server, package) is some(found) and found.sent.get(version) == night
}

// A saved list, for any night, had the server install the version.
pub spec fn was_ever_sent(memory: Memory, server: Str, package: Str, version: Str) -> Bool {
  installation_of(memory, server, package) is some(found)
    and (found.sent.has(version) or found.delivered.has(version))
}

// The memory has each listed server down for this night, along with any version that it was sent.
pub spec fn records(memory: Memory, decisions: [Decision], night: Date) -> Bool {
  every decision in decisions {
    job = decision.job
    if decision.hold is none {
      was_listed(memory, job.server, night)
        and (job.action is :roll_back
          or was_sent(memory, job.server, job.package, job.version, night))
    }
  }
}

// This night's orders are those that it had, and the installations on this list.
pub spec fn adds_orders(
  earlier: Memory,
  later: Memory,
  decisions: [Decision],
  night: Date,
) -> Bool {
  opaque
  every server: Text, package: Text, version: Text {
    was_sent(later, server, package, version, night)
      == (was_sent(earlier, server, package, version, night) or any decision in decisions {
        replaces(decision, server, package) and decision.job.version == version
      })
  }
}
