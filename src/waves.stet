// How far a patch has come. It's worked out afresh each morning, so a patch can also fall back.
import ./memory { Memory }
import ./memory_rules
import ./plan { Reason }
import ./rules
import ./site { Group, Patch, Site }

// A server that hasn't finished its waiting period. It has no days until it confirms the patch.
// `incident` is one that has cost it days.
pub data Straggler { server: Text, clean_days: Int?, incident: Text? = none }

// The first group that hasn't finished with a patch, by its position. Later groups wait for it.
pub data Wave { group: Size, stragglers: List<Straggler> }

// An open incident on a server that was given the patch.
pub data Suspicion { incident: Text, server: Text }

// Returns the days for which the server has run exactly this version without trouble, or none if it
// doesn't have it.
pub fn clean_days(memory: Memory, server: Str, patch: Patch) -> Int? {
  claim (result is not none) == memory_rules.runs(memory, server, patch.package, patch.version)
  claim every wait: Int {
    rules.has_waited(memory, server, patch, wait) == (result is some(days) and days >= wait)
  }

  stint = (try memory.installation(server, patch.package)).current
  if stint.version != patch.version { return none }
  if memory.open_incident(server) is not none { return 0 }
  stint.days_after(memory.calm_since(server, stint.confirmed()))
}

fn stragglers(memory: Memory, group: Group, patch: Patch) -> List<Straggler> {
  claim result.is_empty() == rules.has_finished(memory, group, patch)

  var found = List<Straggler>()
  for server in group.servers {
    if not patch.is_for(server) { continue }
    days = clean_days(memory, server, patch)
    if days is some(count) and count >= group.wait_days { continue }
    incident = if days is none { none } else { memory.setback(server, patch.package) }
    found.push(Straggler { server, clean_days: days, incident })
  }

  found
}

// Returns none once every group has finished.
pub fn current_wave(site: Site, memory: Memory, patch: Patch) -> Wave? {
  claim if result is some(wave) {
    wave.group < site.groups.size
      and not rules.has_finished(memory, site.groups[wave.group], patch)
      and every index in 0..wave.group { rules.has_finished(memory, site.groups[index], patch) }
  } else {
    every group in site.groups { rules.has_finished(memory, group, patch) }
  }

  for index, group in site.groups {
    found = stragglers(memory, group, patch)
    if not found.is_empty() { return Wave { group: index, stragglers: found } }
  }

  none
}

fn suspicion(memory: Memory, patch: Patch) -> Suspicion? {
  claim (result is not none) == memory_rules.is_suspect(memory, patch.package, patch.version)
  claim if result is some(cause) {
    memory_rules.is_open(memory, cause.server, cause.incident)
      and memory_rules.was_given(memory, cause.server, patch.package, patch.version)
  }

  for server, _ in memory.incidents {
    installation = memory.installation(server, patch.package) else continue
    if installation.was_given(patch.version) and memory.open_incident(server) is some(incident) {
      return Suspicion { incident, server }
    }
  }

  none
}

// Which groups a patch may go to today, by an installation or as a fallback.
pub type Reach =
  | nowhere(Suspicion)
  | up_to(group: Size)  // the first that hasn't finished with it, by its position
  | everywhere          // Every group has finished with it.

pub spec fn Reach.matches(self, site: Site, memory: Memory, patch: Patch) -> Bool {
  is_suspect = memory_rules.is_suspect(memory, patch.package, patch.version)
  match self {
    :nowhere(cause) => is_suspect
      and memory_rules.is_open(memory, cause.server, cause.incident)
      and memory_rules.was_given(memory, cause.server, patch.package, patch.version)
    :up_to(last) => not is_suspect
      and last < site.groups.size
      and not rules.has_finished(memory, site.groups[last], patch)
      and every index in 0..last { rules.has_finished(memory, site.groups[index], patch) }
    :everywhere => not is_suspect
      and every group in site.groups { rules.has_finished(memory, group, patch) }
  }
}

pub fn Reach.new(site: Site, memory: Memory, patch: Patch) -> Reach {
  claim result.matches(site, memory, patch)
  claim every group in 0..site.groups.size {
    (result.obstacle(site, group) is none) == rules.is_cleared(site, memory, patch, group)
  }

  if suspicion(memory, patch) is some(cause) { return :nowhere(cause) }
  wave = current_wave(site, memory, patch) else return :everywhere
  :up_to(wave.group)
}

// Returns why the patch can't go to the group at this position yet.
pub fn Reach.obstacle(self, site: Site, group: Size) -> Reason? {
  require group < site.groups.size

  match self {
    :nowhere(cause) => :suspected(cause)
    :up_to(last) if last < group => :earlier_group(site.groups[last].name)
    :up_to(_) | :everywhere => none
  }
}
