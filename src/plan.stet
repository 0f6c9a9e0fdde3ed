// Decides what's done tonight, and why the rest is held.
import time { Date }
import ./backups
import ./memory { Memory }
import ./site { Freeze, Patch, Site }
import ./waves { Suspicion }

// `group` is the position of the server's group.
pub data Job { server: Text, group: Size, package: Text, version: Text }

// Where several reasons apply, a job is held for the first of them.
pub type Reason =
  | suspected(Suspicion)
  | earlier_group(Text)
  | frozen(Freeze)
  | no_report
  | incident(Text)
  | partner_unwell(Text, Ailment)
  | partner_listed(Text)

// Why a server can't be counted on to stand in for its partner.
pub type Ailment = silent | incident(Text)

// A job is on the work list unless it has a reason to be held.
pub data Decision { job: Job, hold: Reason? }

pub fn decide(site: Site, memory: Memory, today: Date) -> List<Decision> {
  proposed = site.patches.flat_map(patch => installations(site, memory, patch, today))
  keep_partners_apart(site, memory, proposed, today)
}

// A list that was printed may be carried out even if a later run prints another.
pub fn remember(edit memory: Memory, decisions: [Decision], today: Date) {
  for decision in decisions {
    if decision.hold is not none { continue }
    job = decision.job
    memory.note_listed(job.server, today)
    memory.note_sent(job.server, job.package, job.version, today)
  }
}

// Decides on each server that takes the patch and hasn't confirmed it. Nobody needs a patch that
// has been withdrawn.
fn installations(site: Site, memory: Memory, patch: Patch, today: Date) -> List<Decision> {
  if memory.withdrawal(patch.package, patch.version) is not none { return [] }
  wave = waves.current_wave(site, memory, patch) else return []
  suspicion = waves.suspicion(memory, patch)
  var decisions = List<Decision>()
  for index, group in site.groups {
    for server in group.servers {
      if not patch.is_for(server) or memory.version(server, patch.package) == patch.version {
        continue
      }

      job = Job { server, group: index, package: patch.package, version: patch.version }
      hold: Reason? = if suspicion is some(cause) {
        :suspected(cause)
      } else if index > wave.group {
        :earlier_group(site.groups[wave.group].name)
      } else if site.freezes.first_where(each => each.covers(group.name, today)) is some(freeze) {
        :frozen(freeze)
      } else {
        server_obstacle(site, memory, job, today)
      }

      decisions.push(Decision { job, hold })
    }
  }

  decisions
}

fn server_obstacle(site: Site, memory: Memory, job: Job, today: Date) -> Reason? {
  installed = memory.installation(job.server, job.package) else return :no_report
  if installed.current.last_report() != today { return :no_report }
  if memory.open_incident(job.server) is some(id) { return :incident(id) }
  partner_obstacle(site, memory, job.server, today)
}

// A server mustn't go down while the one that backs it up may be down too.
fn partner_obstacle(site: Site, memory: Memory, server: Str, today: Date) -> Reason? {
  partner =
    try backups.find_partner(site, server, other => ailment(memory, other, today) is not none)
  :partner_unwell(partner, ailment(memory, partner, today) else panic("that's why it was found"))
}

fn ailment(memory: Memory, server: Str, today: Date) -> Ailment? {
  if not memory.has_reported(server, today) { return :silent }
  :incident(try memory.open_incident(server))
}

fn keep_partners_apart(
  site: Site,
  memory: Memory,
  proposed: [Decision],
  today: Date,
) -> List<Decision> {
  listed = backups.choose(site, candidates(memory, proposed, today), memory.listed_on(today))
  proposed.map(decision => {
    if decision.hold is none
        and backups.find_partner(site, decision.job.server, other => listed.has(other))
          is some(partner) {
      Decision { job: decision.job, hold: :partner_listed(partner) }
    } else {
      decision
    }
  })
}

// The server that has waited longest goes first, so that one whose installation keeps failing
// doesn't hold its partner up for good.
fn candidates(memory: Memory, proposed: [Decision], today: Date) -> List<Text> {
  last_nights = memory.last_nights(today)
  ready = proposed.filter(decision => decision.hold is none).map(decision => decision.job.server)
  ready.sorted_by(server => last_nights.get(server)?.day_number() else Int.min_value())
}
