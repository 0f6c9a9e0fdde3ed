// Decides what's done tonight, and why the rest is held.
import time { Date }
import ./backups
import ./memory { Memory, Withdrawal }
import ./site { Freeze, Patch, Site }
import ./versions
import ./waves { Suspicion }

pub type Action = install | roll_back

// `group` is the position of the server's group. `version` is the one to put on, or to take off.
pub data Job { server: Text, group: Size, action: Action, package: Text, version: Text }

// Where several reasons apply, a job is held for the first of them.
pub type Reason =
  | suspected(Suspicion)
  | earlier_group(Text)
  | frozen(Freeze)
  | no_report
  | has_newer(Text)
  | incident(Text)
  | partner_unwell(Text, Ailment)
  | partner_listed(Text)

// Why a server can't be counted on to stand in for its partner.
pub type Ailment = silent | incident(Text)

// A job is on the work list unless it has a reason to be held.
pub data Decision { job: Job, hold: Reason? }

pub fn decide(site: Site, memory: Memory, today: Date) -> List<Decision> {
  proposed = rollbacks(site, memory, today)
    + site.patches.flat_map(patch => installations(site, memory, patch, today))
  without_needless_rollbacks(keep_partners_apart(site, memory, proposed, today))
}

// A list that was printed may be carried out even if a later run prints another.
pub fn remember(edit memory: Memory, decisions: [Decision], today: Date) {
  for decision in decisions {
    if decision.hold is not none { continue }
    job = decision.job
    memory.note_listed(job.server, today)
    if job.action is :install {
      memory.note_sent(job.server, job.package, job.version, today)
    }
  }
}

// Decides on each server that takes the patch and hasn't confirmed it. Nobody needs a patch that
// has been withdrawn.
fn installations(site: Site, memory: Memory, patch: Patch, today: Date) -> List<Decision> {
  if memory.withdrawal(patch.package, patch.version) is not none { return [] }
  wave = waves.current_wave(site, memory, patch) else return []
  suspicion = waves.suspicion(memory, patch)
  var decisions = List<Decision>()
  for index, group in site.groups {
    for server in group.servers {
      if not patch.is_for(server) or memory.version(server, patch.package) == patch.version {
        continue
      }

      job = Job {
        server,
        group: index,
        action: :install,
        package: patch.package,
        version: patch.version,
      }

      hold: Reason? = if suspicion is some(cause) {
        :suspected(cause)
      } else if index > wave.group {
        :earlier_group(site.groups[wave.group].name)
      } else if site.freezes.first_where(each => each.covers(group.name, today)) is some(freeze) {
        :frozen(freeze)
      } else {
        server_obstacle(site, memory, patch, server, today)
      }

      decisions.push(Decision { job, hold })
    }
  }

  decisions
}

fn server_obstacle(site: Site, memory: Memory, patch: Patch, server: Str, today: Date) -> Reason? {
  installed = memory.installation(server, patch.package)?.current else return :no_report
  if installed.last_report() != today { return :no_report }
  if versions.is_newer(installed.version, patch.version) and not patch.allows_downgrade {
    return :has_newer(installed.version)
  }

  if memory.open_incident(server) is some(id) { return :incident(id) }
  partner_obstacle(site, memory, server, today)
}

// Decides on each server that may have a withdrawn version, in whichever group.
fn rollbacks(site: Site, memory: Memory, today: Date) -> List<Decision> {
  var decisions = List<Decision>()
  for withdrawal in memory.withdrawals {
    Withdrawal { package, version, .. } = withdrawal

    // Several incidents may blame the same version.
    if memory.withdrawal(package, version) != withdrawal { continue }
    for index, group in site.groups {
      for server in group.servers {
        if not memory.may_have(server, withdrawal) { continue }
        job = Job { server, group: index, action: :roll_back, package, version }
        decisions.push(Decision { job, hold: rollback_obstacle(site, memory, job, today) })
      }
    }
  }

  decisions
}

fn rollback_obstacle(site: Site, memory: Memory, job: Job, today: Date) -> Reason? {
  group = site.groups[job.group].name
  freeze = site.freezes.first_where(each => each.covers(group, today) and not each.allows_rollbacks)
  if freeze is some(found) { return :frozen(found) }

  // If a patch has broken both partners, neither can wait for the other to recover.
  if ailment(memory, job.server, today) is not none { return none }
  partner_obstacle(site, memory, job.server, today)
}

// Installing another version of the package takes the withdrawn one off too.
fn without_needless_rollbacks(decisions: [Decision]) -> List<Decision> {
  installed = Set.of(
    decisions
      .filter(each => each.job.action is :install and each.hold is none)
      .map(each => (each.job.server, each.job.package))
  )
  decisions.filter(
    each => each.job.action is :install or not installed.has((each.job.server, each.job.package))
  )
}

// A server mustn't go down while the one that backs it up may be down too.
fn partner_obstacle(site: Site, memory: Memory, server: Str, today: Date) -> Reason? {
  partner =
    try backups.find_partner(site, server, other => ailment(memory, other, today) is not none)
  :partner_unwell(partner, ailment(memory, partner, today) else panic("that's why it was found"))
}

fn ailment(memory: Memory, server: Str, today: Date) -> Ailment? {
  if not memory.has_reported(server, today) { return :silent }
  if memory.open_incident(server) is some(id) { return :incident(id) }
  harm = try memory.withdrawals.first_where(
    each => each.server == server and memory.may_have(server, each)
  )
  :incident(harm.incident)
}

fn keep_partners_apart(
  site: Site,
  memory: Memory,
  proposed: [Decision],
  today: Date,
) -> List<Decision> {
  listed = backups.choose(site, candidates(memory, proposed, today), memory.listed_on(today))
  proposed.map(decision => {
    if decision.hold is none
        and backups.find_partner(site, decision.job.server, other => listed.has(other))
          is some(partner) {
      Decision { job: decision.job, hold: :partner_listed(partner) }
    } else {
      decision
    }
  })
}

// Rollbacks go first. Then comes the server that has waited longest, so that one whose job keeps
// failing doesn't hold its partner up for good.
fn candidates(memory: Memory, proposed: [Decision], today: Date) -> List<Text> {
  last_nights = memory.last_nights(today)
  var ready = proposed.filter(decision => decision.hold is none).map(decision => decision.job)
  ready.sort_by(job => {
    last_night = last_nights.get(job.server)?.day_number() else Int.min_value()
    (job.action is :install, last_night)
  })

  ready.map(job => job.server)
}
