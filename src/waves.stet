// How far a patch has come. It's worked out afresh each morning, so a patch can also fall back.
import ./memory { Memory }
import ./rules
import ./site { Group, Patch, Site }

// A server that hasn't finished its waiting period. It has no days until it confirms the patch.
// `incident` is one that has cost it days.
pub data Straggler { server: Text, clean_days: Int?, incident: Text? = none }

// The first group that hasn't finished with a patch, by its position. Later groups wait for it.
pub data Wave { group: Size, stragglers: List<Straggler> }

// An open incident on a server that was given the patch.
pub data Suspicion { incident: Text, server: Text }

// Returns the days for which the server has run exactly this version without trouble, or none if it
// doesn't have it.
pub fn clean_days(memory: Memory, server: Str, patch: Patch) -> Int? {
  claim (result is not none) == (memory.version(server, patch.package) == patch.version)

  // Each day that's counted had a report, and came after the confirmation and after all trouble.
  claim if result is some(days) and memory.installation(server, patch.package) is some(found) {
    days <= found.current.reports_after(found.current.confirmed())
      and if memory.incidents.get(server) is some(troubles) {
        every _, trouble in troubles {
          match trouble {
            :open => days == 0
            :resolved(closed) => days <= found.current.reports_after(closed)
          }
        }
      }
  }

  stint = (try memory.installation(server, patch.package)).current
  if stint.version != patch.version { return none }
  if memory.open_incident(server) is not none { return 0 }
  stint.days_after(memory.calm_since(server, stint.confirmed()))
}

pub spec fn has_finished(memory: Memory, group: Group, patch: Patch) -> Bool {
  every server in group.servers {
    if patch.is_for(server) {
      clean_days(memory, server, patch) is some(days) and days >= group.wait_days
    }
  }
}

fn stragglers(memory: Memory, group: Group, patch: Patch) -> List<Straggler> {
  claim result.is_empty() == has_finished(memory, group, patch)

  var found = List<Straggler>()
  for server in group.servers {
    if not patch.is_for(server) { continue }
    days = clean_days(memory, server, patch)
    if days is some(count) and count >= group.wait_days { continue }
    incident = if days is none { none } else { memory.setback(server, patch.package) }
    found.push(Straggler { server, clean_days: days, incident })
  }

  found
}

// Returns none once every group has finished.
pub fn current_wave(site: Site, memory: Memory, patch: Patch) -> Wave? {
  claim if result is some(wave) {
    wave.group < site.groups.size
      and not has_finished(memory, site.groups[wave.group], patch)
      and every index in 0..wave.group { has_finished(memory, site.groups[index], patch) }
  } else {
    every group in site.groups { has_finished(memory, group, patch) }
  }

  for index, group in site.groups {
    found = stragglers(memory, group, patch)
    if not found.is_empty() { return Wave { group: index, stragglers: found } }
  }

  none
}

pub fn suspicion(memory: Memory, patch: Patch) -> Suspicion? {
  claim (result is not none) == rules.is_suspect(memory, patch.package, patch.version)

  for server, _ in memory.incidents {
    installation = memory.installation(server, patch.package) else continue
    if installation.was_exposed_to(patch.version)
        and memory.open_incident(server) is some(incident) {
      return Suspicion { incident, server }
    }
  }

  none
}
