// The morning's output: the work list, where each patch stands, and the holds. It only shows what
// plan.stet has decided.
import json { Json }
import time { Date }
import unicode
import ./memory { Blame, Memory, Withdrawals }
import ./memory_rules
import ./plan { Action, Decision, Job, Reason }
import ./rules
import ./site { Patch, Site }
import ./waves { Straggler }

pub data Briefing { night: Date, work: List<Work>, patches: List<Standing>, holds: List<Hold> }

pub Briefing is Json

// A rollback has no `to` if no fallback applies, and each version that the server has had is
// withdrawn or was only in a replaced row.
pub data Work { server: Text, group: Text, action: Action, package: Text, from: Text, to: Text? }

pub type Status = advances | waits | complete | withdrawn

// `group` is the first that hasn't finished with the patch, and `stragglers` are its reasons why.
pub data Standing {
  package: Text,
  version: Text,
  status: Status,
  group: Text? = none,
  wait_days: Int? = none,
  stragglers: List<Straggler> = [],
  incident: Text? = none,  // what it was withdrawn for
}

pub data Hold { server: Text, action: Action, package: Text, version: Text, reason: Text }

spec fn Work.shows(self, site: Site, memory: Memory, decision: Decision) -> Bool {
  job = decision.job
  @server == job.server
    and @action == job.action
    and @package == job.package
    and site.groups.get(job.group)?.name == @group
    and match job.action {
      :install => @to == job.version and memory_rules.runs(memory, job.server, job.package, @from)
      :roll_back => @from == job.version and @to == decision.target
    }
}

spec fn Hold.shows(self, decision: Decision) -> Bool {
  @server == decision.job.server
    and @action == decision.job.action
    and @package == decision.job.package
    and @version == decision.job.version
    and decision.hold is some(reason)
    and @reason == explain(reason)
}

spec fn lists(work: [Work], site: Site, memory: Memory, decisions: [Decision]) -> Bool {
  work.size == decisions.count(decision => decision.hold is none)
    and (every item in work {
      any decision in decisions { decision.hold is none and item.shows(site, memory, decision) }
    })
    and every decision in decisions {
      decision.hold is not none or any item in work { item.shows(site, memory, decision) }
    }
}

spec fn explains(holds: [Hold], decisions: [Decision]) -> Bool {
  holds.size == decisions.count(decision => decision.hold is not none)
    and (every hold in holds {
      any decision in decisions { hold.shows(decision) }
    })
    and every decision in decisions {
      decision.hold is none or any hold in holds { hold.shows(decision) }
    }
}

// The work and the holds are exactly these decisions, with nothing added, dropped or changed.
pub spec fn Briefing.shows(self, site: Site, memory: Memory, decisions: [Decision]) -> Bool {
  lists(@work, site, memory, decisions) and explains(@holds, decisions)
}

// The memory knows each version that the list sends a server to, so any of them may be blamed.
pub spec fn Briefing.is_known_to(self, memory: Memory) -> Bool {
  every item in @work {
    if item.to is some(version) { memory_rules.knows(memory, item.package, version) }
  }
}

pub fn Briefing.new(site: Site, memory: Memory, decisions: [Decision], today: Date) -> Briefing {
  claim result.night == today and result.shows(site, memory, decisions)

  var work = List<Work>(), holds = List<Hold>()
  for at, decision in decisions {
    invariant lists(work, site, memory, decisions[..at])

    if decision.hold is some(reason) {
      Job { server, action, package, version, .. } = decision.job
      holds.push(Hold { server, action, package, version, reason: explain(reason) })
    } else {
      work.push(work_item(site, memory, decision))
    }
  }

  work.sort_by(each => each.server)
  withdrawals = memory.withdrawals()
  patches = site.patches.map(patch => standing(site, memory, withdrawals, patch, work))
    + former_patches(site, withdrawals, decisions)
  Briefing { night: today, work, patches, holds }
}

fn work_item(site: Site, memory: Memory, decision: Decision) -> Work {
  claim result.shows(site, memory, decision)

  Job { server, group, action, package, version } = decision.job
  name = site.groups.get(group)?.name else panic("a job is in one of the site's groups")
  item = Work { server, group: name, action, package, from: version, to: none }
  match action {
    :install => {
      from = memory.version(server, package) else panic("a listed server has reported the package")
      Work { ..item, from, to: version }
    }
    :roll_back => Work { ..item, to: decision.target }
  }
}

// A withdrawn version is shown for as long as it has a rollback, even after the patch was revised.
fn former_patches(site: Site, withdrawals: Withdrawals, decisions: [Decision]) -> List<Standing> {
  recalled = Set.of(
    decisions
      .filter(each => each.job.action is :roll_back)
      .map(each => (each.job.package, each.job.version))
  )
  withdrawals.values()
    .filter(blame => recalled.has(blame.key()) and not site.has_patch(blame.package, blame.version))
    .map(blame => withdrawn(blame))
}

fn withdrawn(blame: Blame) -> Standing {
  Standing {
    package: blame.package,
    version: blame.version,
    status: :withdrawn,
    incident: blame.incident,
  }
}

fn standing(
  site: Site,
  memory: Memory,
  withdrawals: Withdrawals,
  patch: Patch,
  work: [Work],
) -> Standing {
  proved require memory_rules.are_the_withdrawn(memory, withdrawals)
  claim (result.status is :withdrawn)
    == memory_rules.is_withdrawn(memory, patch.package, patch.version)
  claim if result.status is :complete {
    every group in site.groups { rules.has_finished(memory, group, patch) }
  }

  if withdrawals.get((patch.package, patch.version)) is some(blame) { return withdrawn(blame) }
  complete = Standing { package: patch.package, version: patch.version, status: :complete }
  wave = waves.current_wave(site, memory, patch) else return complete
  is_listed = work.any(each => each.action is :install and each.package == patch.package)
  Standing {
    ..complete,
    status: if is_listed { :advances } else { :waits },
    group: site.groups[wave.group].name,
    wait_days: site.groups[wave.group].wait_days,
    stragglers: wave.stragglers,
  }
}

fn explain(reason: Reason) -> Text {
  match reason {
    :suspected(cause) => "incident {cause.incident} is open on {cause.server}, which was given it"
    :earlier_group(group) => "the group {group} hasn't finished with it"
    :frozen(freeze) => "frozen for {freeze.name}, through the night of {freeze.last_night}"
    :no_report => "no report of this package today"
    :has_newer(version) => "it would replace the newer version {version}"
    :incident(id) => "incident {id} is open on the server"
    :partner_unwell(partner, :silent) => "its backup {partner} hasn't reported today"
    :partner_unwell(partner, :incident(id)) => "its backup {partner} is affected by incident {id}"
    :outside_window(name, next) => "outside the window {name}{reopening(next)}"
    :partner_listed(partner) => "its backup {partner} has been listed for tonight"
    :window_full(name, next) => "the window {name} is full{reopening(next)}"
  }
}

fn reopening(next: Date?) -> Text {
  if next is some(night) { ", next open on {night}" } else { "" }
}

table verb(action: Action) -> Str {
  :install   => "install"
  :roll_back => "roll back"
}

pub fn Briefing.text(self) -> Text {
  section("Work list for the night of {@night}", work_lines(@work))
    + "\n"
    + section("Patches", @patches.flat_map(patch => standing_lines(patch)))
    + "\n"
    + section("Holds", hold_lines(@holds))
}

fn section(title: Str, lines: [Text]) -> Text {
  if lines.is_empty() { return "{title}\n  none\n" }
  "{title}\n" + lines.map(line => "  {line}\n").join("")
}

fn work_lines(work: [Work]) -> List<Text> {
  rows = work.map(each => {
    change = "{each.from} -> {each.to else "unknown"}"
    cells: List<Text> = [each.server, each.group, verb(each.action), each.package, change]
    cells
  })

  unicode.format_table(rows, []).lines().map(line => Text(line))
}

fn standing_lines(patch: Standing) -> List<Text> {
  name = "{patch.package} {patch.version}"
  if patch.incident is some(id) { return ["{name} is withdrawn because of incident {id}"] }
  (some(group), some(wait_days)) = (patch.group, patch.wait_days) else return ["{name} is complete"]
  var lines: List<Text> = ["{name} {patch.status.name} in the group {group}"]
  for key, stragglers in patch.stragglers.group_by(each => (each.clean_days, each.incident)) {
    (days, incident) = key
    cause = if incident is some(id) { " since incident {id}" } else { "" }
    progress = if days is some(count) {
      "{count} of {wait_days} clean days{cause}"
    } else {
      "not confirmed"
    }

    lines.push("  {progress}: {stragglers.map(each => each.server).join(", ")}")
  }

  lines
}

// Servers that are held for the same reason share a line.
fn hold_lines(holds: [Hold]) -> List<Text> {
  holds
    .group_by(hold => (hold.action, hold.package, hold.version, hold.reason))
    .map((key, alike) => {
      (action, package, version, reason) = key
      "{verb(action)} {package} {version} on {alike.map(hold => hold.server).join(", ")}: {reason}"
    })
}
