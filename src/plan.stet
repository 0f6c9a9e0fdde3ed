// Decides what's done tonight, where each rollback goes, and why the rest is held.
import time { Date }
import ./backups { Backups }
import ./fallback_rules
import ./fallbacks { Fallbacks }
import ./memory { Blame, Memory, Withdrawals }
import ./memory_rules
import ./places { Places }
import ./rules
import ./site { Freeze, Patch, Site }
import ./versions
import ./waves { Reach, Suspicion }
import ./window_rules
import ./windows { Windows }

pub type Action = install | roll_back

// `group` is the position of the server's group. `version` is the one to put on, or to take off.
pub data Job { server: Text, group: Size, action: Action, package: Text, version: Text }

// Where several reasons apply, a job is held for the first of them.
pub type Reason =
  | suspected(Suspicion)
  | earlier_group(Text)
  | frozen(Freeze)
  | no_report
  | has_newer(Text)
  | incident(Text)
  | partner_unwell(Text, Ailment)
  | outside_window(Text, next_open: Date?)
  | partner_listed(Text)
  | window_full(Text, next_open: Date?)

// Why a server can't be counted on to stand in for its partner.
pub type Ailment = silent | incident(Text)

// A job is on the work list unless it has a reason to be held. `target` is the version that a
// listed rollback goes to, if there's one.
pub data Decision { job: Job, hold: Reason?, target: Text? = none }

// All that the decisions depend on.
type Morning {
  site: read Site,
  memory: read Memory,
  withdrawals: Withdrawals,
  backups: Backups,
  broken: Map<Text, Text>,  // an incident for each broken server
  windows: Windows,
  next_nights: Map<(Size, Size), Date?>,  // by window and group
  today: Date,
}
  claim memory_rules.are_the_withdrawn(@memory, @withdrawals)
  claim @backups.matches(@site)
  claim memory_rules.are_the_broken(@memory, @broken)
  claim identical(@windows.site, @site)
    and window_rules.are_next_nights(@site, @next_nights, @today)
  claim every index, group in @site.groups {
    window_rules.has_next_nights(@site, @next_nights, index, group.servers)
  }

fn Morning.new(site: Site, memory: Memory, today: Date) -> Morning {
  windows = Windows(site)
  next_nights = windows.next_nights(today)
  withdrawals = memory.withdrawals()
  broken = memory.broken_servers()
  Morning { site, memory, withdrawals, backups: Backups(site), broken, windows, next_nights, today }
}

pub fn decide(site: Site, memory: Memory, today: Date) -> List<Decision> {
  // Nothing is listed before its turn, during a freeze, outside its window, under suspicion or
  // after it was withdrawn.
  claim rules.are_allowed(site, memory, result, today)
  claim rules.keeps_partners_apart(site, result, memory.listed_on(today))
  claim any holders: [Set<Text>] {
    window_rules.shares_places(site, memory, result, holders, today)
  }

  claim rules.spares_stand_ins(site, memory, result)
  claim rules.leaves_nobody_out(site, memory, result)
  claim rules.recalls_everywhere(site, memory, result)
  claim rules.are_explained(site, memory, result, memory.listed_on(today), today)
  claim fallback_rules.have_their_targets(site, memory, result)

  morning = Morning(site, memory, today)
  proposed = morning.rollbacks() + site.patches.flat_map(patch => morning.installations(patch))
  prove rules.leaves_nobody_out(site, memory, proposed)
  prove rules.recalls_everywhere(site, memory, proposed)
  prove rules.are_founded(site, memory, proposed, today)
  decisions = morning.take_turns(proposed)
  prove rules.are_explained(site, memory, decisions, memory.listed_on(today), today)
  needed = without_needless_rollbacks(decisions)

  // A rollback is dropped only if its server is listed anyway, so the partners' holds stay true.
  prove rules.are_explained(site, memory, needed, memory.listed_on(today), today)
  morning.with_targets(needed)
}

// A list that was printed may be carried out even if a later run prints another.
pub fn remember(edit memory: Memory, decisions: [Decision], today: Date) {
  claim memory_rules.keeps(old memory, memory) and memory_rules.have_same_facts(old memory, memory)
  claim memory_rules.records(memory, decisions, today)
  claim memory_rules.adds_orders(old memory, memory, decisions, today)

  for at, decision in decisions {
    invariant memory_rules.records(memory, decisions[..at], today)
    invariant memory_rules.adds_orders(old memory, memory, decisions[..at], today)

    if decision.hold is none { remember_job(edit memory, decision, today) }
  }
}

fn remember_job(edit memory: Memory, decision: Decision, today: Date) {
  proved require decision.hold is none
  claim memory_rules.keeps(old memory, memory) and memory_rules.have_same_facts(old memory, memory)
  claim memory_rules.records(memory, [decision], today)
  claim memory_rules.adds_orders(old memory, memory, [decision], today)

  Job { server, action, package, version, .. } = decision.job
  memory.note_listed(server, today)
  match action {
    :install => {
      memory.note_sent(server, package, version, today)
      memory.note_destination(package, version)
    }
    :roll_back => if decision.target is some(target) { memory.note_destination(package, target) }
  }
}

// Decides on each server that takes the patch and hasn't confirmed it. Nobody needs a patch that
// has been withdrawn.
fn Morning.installations(self, patch: Patch) -> List<Decision> {
  proved require any each in @site.patches { identical(each, patch) }
  claim rules.are_allowed(@site, @memory, result, @today)
  claim rules.are_founded(@site, @memory, result, @today)
  claim every group in @site.groups { rules.accounts_for(@memory, result, group.servers, patch) }

  if @withdrawals.has((patch.package, patch.version)) { return [] }
  reach = Reach(@site, @memory, patch)
  if reach is :everywhere { return [] }
  var decisions = List<Decision>()
  for index, group in @site.groups {
    for at, server in group.servers {
      invariant rules.are_allowed(@site, @memory, decisions, @today)
      invariant rules.are_founded(@site, @memory, decisions, @today)
      invariant every done in @site.groups[..index] {
        rules.accounts_for(@memory, decisions, done.servers, patch)
      }

      invariant rules.accounts_for(@memory, decisions, group.servers[..at], patch)

      if not patch.is_for(server) or @memory.version(server, patch.package) == patch.version {
        continue
      }

      job = Job {
        server,
        group: index,
        action: :install,
        package: patch.package,
        version: patch.version,
      }

      hold = reach.obstacle(@site, index)
        else @freeze_obstacle(job)
        else @server_obstacle(job, patch)
        else @window_obstacle(job)

      prove if hold is none { rules.is_due(@site, @memory, job, patch) }
      prove if hold is some(reason) {
        rules.stops_installation(@site, @memory, job, patch, reason, @today)
      }

      prove rules.is_founded(@site, @memory, job, hold, @today)
      prove if hold is none { rules.is_allowed(@site, @memory, job, @today) }
      decisions.push(Decision { job, hold })
    }
  }

  decisions
}

fn Morning.rollbacks(self) -> List<Decision> {
  claim rules.are_allowed(@site, @memory, result, @today)
  claim rules.are_founded(@site, @memory, result, @today)
  claim rules.recalls_everywhere(@site, @memory, result)
  claim every decision in result { decision.job.action is :roll_back }

  first_blames = @withdrawals.values()
  prove every blame in @memory.blames {
    any first in first_blames {
      first.package == blame.package and first.version == blame.version
    }
  } by {
    spec key = (blame.package, blame.version)
    prove @withdrawals.has(key)
  }

  decisions = first_blames.flat_map(blame => @rollbacks_of(blame))
  prove every blame in first_blames {
    every group in @site.groups { rules.recalls(@memory, decisions, group.servers, blame) }
  }

  decisions
}

// Decides on each server that may have a withdrawn version, in whichever group.
fn Morning.rollbacks_of(self, blame: Blame) -> List<Decision> {
  proved require @memory.blames.has(blame)
  claim rules.are_allowed(@site, @memory, result, @today)
  claim rules.are_founded(@site, @memory, result, @today)
  claim every group in @site.groups { rules.recalls(@memory, result, group.servers, blame) }
  claim every decision in result { decision.job.action is :roll_back }

  Blame { package, version, .. } = blame
  var decisions = List<Decision>()
  for index, group in @site.groups {
    for at, server in group.servers {
      invariant rules.are_allowed(@site, @memory, decisions, @today)
      invariant rules.are_founded(@site, @memory, decisions, @today)
      invariant every done in @site.groups[..index] {
        rules.recalls(@memory, decisions, done.servers, blame)
      }

      invariant rules.recalls(@memory, decisions, group.servers[..at], blame)

      if not @memory.may_have(server, blame) { continue }
      job = Job { server, group: index, action: :roll_back, package, version }
      decisions.push(Decision { job, hold: @freeze_obstacle(job) else @rollback_obstacle(server) })
    }
  }

  decisions
}

fn Morning.freeze_obstacle(self, job: Job) -> Reason? {
  require job.group < @site.groups.size
  claim (result is not none) == rules.breaks_freeze(@site, job, @today)
  claim if result is some(reason) {
    reason is :frozen(cause) and @site.freezes.has(cause) and rules.stops(@site, cause, job, @today)
  }

  group = @site.groups[job.group].name
  freeze = try @site.freezes.first_where(each => {
    each.covers(group, @today) and not (job.action is :roll_back and each.allows_rollbacks)
  })

  :frozen(freeze)
}

fn Morning.server_obstacle(self, job: Job, patch: Patch) -> Reason? {
  claim if result is some(reason) {
    rules.stops_installation(@site, @memory, job, patch, reason, @today)
  } else {
    rules.is_ready(@memory, job.server, patch, @today)
      and rules.has_cover(@site, @memory, job.server, @today)
  }

  server = job.server
  installed = @memory.installation(server, patch.package)?.current else return :no_report
  if installed.last_report() != @today { return :no_report }
  if versions.is_newer(installed.version, patch.version) and not patch.allows_downgrade {
    return :has_newer(installed.version)
  }

  if @memory.open_incident(server) is some(id) { return :incident(id) }
  @partner_obstacle(server)
}

fn Morning.window_obstacle(self, job: Job) -> Reason? {
  proved require rules.is_in_its_group(@site, job)
  claim (result is none) == window_rules.is_in_its_window(@site, job.server, @today)
  claim if result is some(reason) {
    reason is :outside_window(name, next)
      and window_rules.tells_of_window(@site, job, name, next, @today)
  }

  at = try @windows.of_server(job.server)
  window = @site.windows[at]
  if window.is_open(@today) { return none }
  :outside_window(window.name, @next_nights[(at, job.group)])
}

// If a patch has broken or silenced both partners, neither can wait for the other to recover. But a
// silent server may well be running, so it does wait for a partner that's known to be broken.
fn Morning.rollback_obstacle(self, server: Str) -> Reason? {
  claim if result is some(reason) {
    rules.waits_for_partner(@site, @memory, server, reason, @today)
  } else {
    rules.may_roll_back(@site, @memory, server, @today)
  }

  if @broken.has(server) { return none }
  if @memory.has_reported(server, @today) { return @partner_obstacle(server) }
  for partner in @backups.partners_of(server) {
    if @broken.get(partner) is some(id) { return :partner_unwell(partner, :incident(id)) }
  }

  none
}

// A server mustn't go down while the one that backs it up may be down too.
fn Morning.partner_obstacle(self, server: Str) -> Reason? {
  claim if result is some(reason) {
    reason is :partner_unwell(partner, ailment)
      and rules.are_partners(@site, server, partner)
      and rules.suffers(@memory, partner, ailment, @today)
  } else {
    rules.has_cover(@site, @memory, server, @today)
  }

  for partner in @backups.partners_of(server) {
    if @ailment(partner) is some(ailment) { return :partner_unwell(partner, ailment) }
  }

  none
}

fn Morning.ailment(self, server: Str) -> Ailment? {
  claim (result is not none) == memory_rules.is_unwell(@memory, server, @today)
  claim if result is some(ailment) { rules.suffers(@memory, server, ailment, @today) }

  if not @memory.has_reported(server, @today) { return :silent }
  :incident(try @broken.get(server))
}

// Lists the jobs in turn, and holds those that a partner or a full window keeps off the list.
fn Morning.take_turns(self, proposed: [Decision]) -> List<Decision> {
  proved require rules.are_allowed(@site, @memory, proposed, @today)
  proved require every decision in proposed { decision.hold is not some(:window_full(_, _)) }
  claim rules.keeps_partners_apart(@site, result, @memory.listed_on(@today))
  claim any holders: [Set<Text>] {
    window_rules.shares_places(@site, @memory, result, holders, @today)
  }

  claim result.size == proposed.size
  claim every at, decision in result {
    earlier = @memory.listed_on(@today)
    decision.job == proposed[at].job
      and (identical(decision.hold, proposed[at].hold)
        or (proposed[at].hold is none
          and (rules.waits_its_turn(@site, decision, result, earlier)
            or rules.waits_for_a_place(@site, @memory, decision, result, earlier, @today))))
  }

  jobs = @candidates(proposed)
  var listed = @memory.listed_on(@today), places = Places(@windows, @memory, @today)
  spec var taken: [Job] = []
  for at, job in jobs {
    invariant identical(places.windows, @windows)
    invariant @has_listed(taken, listed) and @has_placed(taken, places.holders)
    invariant every each in taken { jobs.has(each) }
    invariant every done in jobs[..at] {
      taken.has(done) or @is_kept_off(done, listed, places.holders)
    }

    if @turn_obstacle(job, listed, places) is not none { continue }
    spec was_listed = listed
    spec holders = places.holders
    listed.add(job.server)
    if job.action is :install { places.give(job.server) }
    proof @one_more_listed(taken, job, was_listed, listed)
    proof @one_more_placed(taken, job, holders, places.holders)
    spec taken = taken + [job]
  }

  // The reasons go by the finished list.
  decisions = proposed.map(decision => Decision {
    job: decision.job,
    hold: decision.hold else @turn_obstacle(decision.job, listed, places),
  })

  prove every job in taken { not @is_kept_off(job, listed, places.holders) }
  prove every decision in decisions { decision.hold is not none or taken.has(decision.job) }
  prove every job in taken {
    any decision in decisions { decision.hold is none and decision.job == job }
  }

  prove every server in @memory.listed_on(@today) { listed.has(server) }
  prove every decision in decisions { decision.hold is not none or listed.has(decision.job.server) }
  prove window_rules.shares_places(@site, @memory, decisions, places.holders, @today)
  decisions
}

// `listed` has the servers of these jobs and of tonight's earlier lists, and no partner of the
// first.
spec fn Morning.has_listed(self, jobs: [Job], listed: Set<Text>) -> Bool {
  (every server: Text {
    listed.has(server)
      == (memory_rules.was_listed(@memory, server, @today)
        or any job in jobs { job.server == server })
  })
    and every job in jobs {
      every other in listed { not rules.are_partners(@site, job.server, other) }
    }
}

// The places have gone to these installations and to tonight's earlier ones, and the new ones fit.
spec fn Morning.has_placed(self, jobs: [Job], holders: [Set<Text>]) -> Bool {
  (every at, servers in holders {
    every server: Text {
      servers.has(server)
        == (window_rules.window_of(@site, server) == at
          and (memory_rules.had_place(@memory, server, @today)
            or any job in jobs { job.action is :install and job.server == server }))
    }
  })
    and every job in jobs {
      if job.action is :install and not memory_rules.had_place(@memory, job.server, @today) {
        window_rules.is_within_limit(@site, holders, job.server)
      }
    }
}

proof fn Morning.one_more_listed(self, jobs: [Job], job: Job, before: Set<Text>, after: Set<Text>) {
  require @has_listed(jobs, before)
  require every other in before { not rules.are_partners(@site, job.server, other) }
  require every server: Text {
    after.has(server) == (before.has(server) or server == job.server)
  }

  claim @has_listed(jobs + [job], after)

  prove every each in jobs { not rules.are_partners(@site, each.server, job.server) } by {
    prove before.has(each.server)
    prove not rules.are_partners(@site, job.server, each.server)
  }
}

proof fn Morning.one_more_placed(
  self,
  jobs: [Job],
  job: Job,
  before: [Set<Text>],
  after: [Set<Text>],
) {
  require @has_placed(jobs, before), before.size == after.size == @site.windows.size
  require if job.action is :install {
    not window_rules.is_shut_out(@site, before, job.server)
      and window_rules.gives_place(@site, before, after, job.server)
  } else {
    identical(before, after)
  }

  claim @has_placed(jobs + [job], after)
}

spec fn Morning.is_kept_off(self, job: Job, listed: Set<Text>, holders: [Set<Text>]) -> Bool {
  (any other in listed { rules.are_partners(@site, job.server, other) })
    or (job.action is :install and window_rules.is_shut_out(@site, holders, job.server))
}

fn Morning.turn_obstacle(self, job: Job, listed: Set<Text>, places: Places) -> Reason? {
  proved require rules.is_in_its_group(@site, job) and identical(places.windows, @windows)
  claim (result is not none) == @is_kept_off(job, listed, places.holders)
  claim match result {
    some(:partner_listed(partner)) =>
      listed.has(partner) and rules.are_partners(@site, job.server, partner)
    some(:window_full(name, next)) => window_rules.tells_of_window(@site, job, name, next, @today)
      and every other in listed { not rules.are_partners(@site, job.server, other) }
    else => result is none
  }

  if @backups.partner_among(job.server, listed) is some(partner) { return :partner_listed(partner) }
  if job.action is :roll_back { return none }
  at = try places.full_window(job.server)
  :window_full(@site.windows[at].name, @next_nights[(at, job.group)])
}

// Rollbacks go first. Then comes the server that has waited longest, so that one whose job keeps
// failing doesn't hold its partner up for good. A server's first job is the turn for all of them.
fn Morning.candidates(self, proposed: [Decision]) -> List<Job> {
  claim every decision in proposed { decision.hold is not none or result.has(decision.job) }
  claim every job in result {
    any decision in proposed { decision.hold is none and decision.job == job }
  }

  last_nights = @memory.last_nights(@today)
  var ready = proposed.filter(decision => decision.hold is none).map(decision => decision.job)
  ready.sort_by(job => {
    last_night = last_nights.get(job.server)?.day_number() else Int.min_value()
    (job.action is :install, last_night)
  })

  var turns = Map<Text, Int>()
  for at, job in ready { _ = turns.get_or_insert(job.server, at) }
  ready.sort_by_int(job => turns[job.server])
  ready
}

// Installing another version of the package takes the withdrawn one off too.
fn without_needless_rollbacks(take decisions: List<Decision>) -> List<Decision> {
  claim every decision in result {
    any each in decisions { identical(each, decision) }
  }

  claim every decision in decisions {
    (any each in result { identical(each, decision) })
      or (decision.job.action is :roll_back and any other in result {
        rules.replaces(other, decision.job.server, decision.job.package)
      })
  }

  installed = Set.of(
    decisions
      .filter(each => each.job.action is :install and each.hold is none)
      .map(each => (each.job.server, each.job.package))
  )
  var needed = decisions
  needed.retain(
    each => each.job.action is :install or not installed.has((each.job.server, each.job.package))
  )
  needed
}

spec fn differ_only_in_targets(before: [Decision], after: [Decision]) -> Bool {
  (every one in before {
    any other in after { other.job == one.job and identical(other.hold, one.hold) }
  })
    and every one in after {
      any other in before { other.job == one.job and identical(other.hold, one.hold) }
    }
}

// This comes last, so that no target is looked for unless its rollback is listed.
fn Morning.with_targets(self, take decisions: List<Decision>) -> List<Decision> {
  proved require rules.are_allowed(@site, @memory, decisions, @today)
  claim fallback_rules.have_their_targets(@site, @memory, result)
  claim differ_only_in_targets(decisions, result)

  fallbacks = Fallbacks(@site, @memory, @withdrawals)
  var finished = decisions
  for edit decision in finished {
    if decision.hold is none and decision.job.action is :roll_back {
      decision.target = fallbacks.target(decision.job)
    }
  }

  finished
}
