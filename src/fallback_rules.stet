// The terms for claims about where a rollback goes.
import ./memory { Memory }
import ./memory_rules { has_run, installation_of, is_suspect, is_withdrawn }
import ./plan { Decision, Job }
import ./rules { has_finished, is_cleared }
import ./site { Site }
import ./versions

// The last version that the server reported in a row that wasn't replaced, of those that aren't
// withdrawn. It's none only if they all are.
pub spec fn is_last_good_version(memory: Memory, server: Str, package: Str, target: Text?) -> Bool {
  found = installation_of(memory, server, package) else return target is none
  if not is_withdrawn(memory, package, found.current.version) {
    return target == found.current.version
  }

  version = target
    else return every each, _ in found.earlier { is_withdrawn(memory, package, each) }
  not is_withdrawn(memory, package, version)
    and found.earlier.get(version) is some(day)
    and every other, other_day in found.earlier {
      is_withdrawn(memory, package, other) or other_day <= day
    }
}

// The version is withdrawn, or the server had it only in a replaced row.
pub spec fn is_ruled_out(memory: Memory, server: Str, package: Str, version: Str) -> Bool {
  is_withdrawn(memory, package, version)
    or (installation_of(memory, server, package) is some(found)
      and found.replaced.has(version)
      and not has_run(memory, server, package, version))
}

// A site is refused if it has two entries for one package.
pub spec fn named_version(site: Site, package: Str) -> Str? {
  site.fallbacks.last_where(entry => entry.package == package)?.version
}

pub spec fn are_the_fallbacks(site: Site, fallbacks: Map<Text, Text>) -> Bool {
  every package: Text { fallbacks.get(package) == named_version(site, package) }
}

// The version that's named for the package is a patch that can't go to this group yet.
pub spec fn is_named_too_early(site: Site, memory: Memory, package: Str, group: Int) -> Bool {
  0 <= group < site.groups.size and any patch in site.patches {
    patch.package == package
      and named_version(site, package) == patch.version
      and not is_cleared(site, memory, patch, group)
  }
}

// The rollback goes to the named version if that applies, and otherwise by the server's reports.
pub spec fn is_target(site: Site, memory: Memory, job: Job, target: Text?) -> Bool {
  if named_version(site, job.package) is some(named)
      and versions.is_newer(job.version, named)
      and not is_ruled_out(memory, job.server, job.package, named)
      and not is_named_too_early(site, memory, job.package, job.group) {
    target == named
  } else {
    is_last_good_version(memory, job.server, job.package, target)
  }
}

// Whatever site.json names, a rollback puts on no version that's known to be bad or that only a
// replaced row vouches for. It puts on none but an older one, unless the server had that one last.
pub spec fn does_no_harm(memory: Memory, job: Job, target: Text?) -> Bool {
  if target is some(version) {
    not is_ruled_out(memory, job.server, job.package, version)
      and (versions.is_newer(job.version, version)
        or is_last_good_version(memory, job.server, job.package, target))
  }
}

// A rollback puts a patch on only if that's the server's own last good version, or if the earlier
// groups have finished with it and no incident is open on a server that was given it.
pub spec fn spreads_no_patch_early(site: Site, memory: Memory, job: Job, target: Text?) -> Bool {
  every patch in site.patches {
    if job.package == patch.package and target == patch.version {
      is_last_good_version(memory, job.server, job.package, target)
        or (not is_suspect(memory, patch.package, patch.version)
          and job.group < site.groups.size
          and every earlier in site.groups[..job.group] { has_finished(memory, earlier, patch) })
    }
  }
}

// Each listed rollback goes where the rule says, and that does neither of those harms.
pub spec fn have_their_targets(site: Site, memory: Memory, decisions: [Decision]) -> Bool {
  every decision in decisions {
    if decision.hold is none and decision.job.action is :roll_back {
      is_target(site, memory, decision.job, decision.target)
        and does_no_harm(memory, decision.job, decision.target)
        and spreads_no_patch_early(site, memory, decision.job, decision.target)
    }
  }
}
