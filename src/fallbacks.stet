// Decides where a rollback goes.
import ./fallback_rules
import ./memory { Memory }
import ./plan { Job }
import ./rules
import ./site { Site }
import ./versions
import ./waves

// The site's entries, as they stand this morning.
pub type Fallbacks {
  named: Map<Text, Text>,        // the version for each package
  too_early: Set<(Text, Size)>,  // a package whose entry is a patch, and a group that must wait
}

pub spec fn Fallbacks.matches(self, site: Site, memory: Memory) -> Bool {
  fallback_rules.are_the_fallbacks(site, @named) and every package: Text, group: Size {
    @too_early.has((package, group))
      == fallback_rules.is_named_too_early(site, memory, package, group)
  }
}

pub fn Fallbacks.new(site: Site, memory: Memory) -> Fallbacks {
  claim result.matches(site, memory)

  named = site.fallback_versions()
  var too_early = Set<(Text, Size)>()
  for at, patch in site.patches {
    invariant every package: Text, group: Size {
      too_early.has((package, group))
        == (group < site.groups.size and any done in site.patches[..at] {
          done.package == package
            and fallback_rules.named_version(site, package) == done.version
            and not rules.is_cleared(site, memory, done, group)
        })
    }

    if named.get(patch.package) != patch.version { continue }
    cleared = waves.cleared_groups(site, memory, patch)
    spec before = too_early
    for next in cleared..site.groups.size {
      invariant every package: Text, group: Size {
        too_early.has((package, group))
          == (before.has((package, group))
            or (package == patch.package and cleared <= group < next))
      }

      too_early.add((patch.package, next))
    }
  }

  Fallbacks { named, too_early }
}

pub fn Fallbacks.target(self, memory: Memory, job: Job) -> Text? {
  if @named.get(job.package) is some(named)
      and versions.is_newer(job.version, named)
      and not memory.rules_out(job.server, job.package, named)
      and not @too_early.has((job.package, job.group)) {
    return named
  }

  memory.last_good_version(job.server, job.package)
}
