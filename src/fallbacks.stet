// Decides where a rollback goes.
import ./fallback_rules
import ./memory { Memory, Withdrawals }
import ./memory_rules
import ./plan { Job }
import ./site { Site }
import ./versions
import ./waves { Reach }

// The site's entries, as they stand this morning.
pub type Fallbacks {
  pub readonly site: read Site,
  pub readonly memory: read Memory,
  withdrawals: read Withdrawals,
  named: Map<Text, Text>,        // the version for each package
  reaches: List<(Text, Reach)>,  // for each package whose entry is also its patch
}
  claim memory_rules.are_the_withdrawn(@memory, @withdrawals)
  claim fallback_rules.are_the_fallbacks(@site, @named)
  claim every package: Text {
    every group in 0..@site.groups.size {
      fallback_rules.is_named_too_early(@site, @memory, package, group) == any each in @reaches {
        each.0 == package and each.1.obstacle(@site, group) is not none
      }
    }
  }

pub fn Fallbacks.new(site: Site, memory: Memory, withdrawals: Withdrawals) -> Fallbacks {
  proved require memory_rules.are_the_withdrawn(memory, withdrawals)
  claim identical(result.site, site) and identical(result.memory, memory)

  named = site.fallback_versions()
  reaches = site.patches
    .filter(patch => named.get(patch.package) == patch.version)
    .map(patch => (Text(patch.package), Reach(site, memory, patch)))
  Fallbacks { site, memory, withdrawals, named, reaches }
}

pub fn Fallbacks.target(self, job: Job) -> Text? {
  require job.group < @site.groups.size
  claim fallback_rules.is_target(@site, @memory, job, result)

  if @named.get(job.package) is some(named)
      and versions.is_newer(job.version, named)
      and not @is_ruled_out(job.server, job.package, named)
      and not @is_too_early(job) {
    return named
  }

  @last_good_version(job.server, job.package)
}

// No rollback on this server may go to the version, even if site.json names it.
fn Fallbacks.is_ruled_out(self, server: Str, package: Str, version: Str) -> Bool {
  claim result == fallback_rules.is_ruled_out(@memory, server, package, version)

  @withdrawals.has((package, version))
    or (@memory.installation(server, package) is some(found)
      and found.had_only_in_replaced_rows(version))
}

// An entry that's also the patch goes only where an installation of it could.
fn Fallbacks.is_too_early(self, job: Job) -> Bool {
  require job.group < @site.groups.size
  claim result == fallback_rules.is_named_too_early(@site, @memory, job.package, job.group)

  @reaches.any(((package, reach)) => {
    package == job.package and reach.obstacle(@site, job.group) is not none
  })
}

// Returns the last version in the server's history that isn't withdrawn.
fn Fallbacks.last_good_version(self, server: Str, package: Str) -> Text? {
  claim fallback_rules.is_last_good_version(@memory, server, package, result)

  history = (try @memory.installation(server, package)).history()
  history.last_where(version => not @withdrawals.has((package, version)))
}
