// Decides what's done tonight, and why the rest is held.
import time { Date }
import ./memory { Memory }
import ./site { Freeze, Patch, Site }
import ./waves

// `group` is the position of the server's group.
pub data Job { server: Text, group: Size, package: Text, version: Text }

// Where several reasons apply, a job is held for the first of them.
pub type Reason = earlier_group(Text) | frozen(Freeze) | no_report

// A job is on the work list unless it has a reason to be held.
pub data Decision { job: Job, hold: Reason? }

pub fn decide(site: Site, memory: Memory, today: Date) -> List<Decision> {
  site.patches.flat_map(patch => installations(site, memory, patch, today))
}

// Decides on each server that takes the patch and hasn't confirmed it.
fn installations(site: Site, memory: Memory, patch: Patch, today: Date) -> List<Decision> {
  wave = waves.current_wave(site, memory, patch) else return []
  var decisions = List<Decision>()
  for index, group in site.groups {
    for server in group.servers {
      if not patch.is_for(server) or memory.version(server, patch.package) == patch.version {
        continue
      }

      job = Job { server, group: index, package: patch.package, version: patch.version }
      hold: Reason? = if index > wave.group {
        :earlier_group(site.groups[wave.group].name)
      } else if site.freezes.first_where(each => each.covers(group.name, today)) is some(freeze) {
        :frozen(freeze)
      } else {
        server_obstacle(memory, job, today)
      }

      decisions.push(Decision { job, hold })
    }
  }

  decisions
}

fn server_obstacle(memory: Memory, job: Job, today: Date) -> Reason? {
  installed = memory.installation(job.server, job.package) else return :no_report
  if installed.current.last_report() != today { return :no_report }
  none
}
