// Keeps servers that back each other up out of the same night.
import ./site { Site }

// Returns a partner of the server that passes the test.
pub fn find_partner(site: Site, server: Str, matches: fn(Str) -> Bool) -> Text? {
  for members in site.backups {
    if not members.has(server) { continue }
    for other in members {
      if other != server and matches(other) { return other }
    }
  }

  none
}

// Adds each candidate in turn to the servers that are `listed`, unless a partner is among them.
pub fn choose(site: Site, candidates: [Text], take listed: Set<Text>) -> Set<Text> {
  for server in candidates {
    if find_partner(site, server, other => listed.has(other)) is none { listed.add(server) }
  }

  listed
}
