// Keeps servers that back each other up out of the same night.
import ./rules
import ./site { Name, Site }

// The site's backups, indexed by server.
pub type Backups { partners: Map<Text, List<Text>> }

pub spec fn Backups.links(self, a: Text, b: Text) -> Bool {
  @partners.get(a) is some(others) and others.has(b)
}

pub spec fn Backups.covers(self, site: Site) -> Bool {
  every a: Text, b: Text {
    if rules.are_partners(site, a, b) { @links(a, b) }
  }
}

pub fn Backups.new(site: Site) -> Backups {
  claim result.covers(site)

  var backups = Backups { partners: Map() }
  for members in site.backups { backups.add_cluster(members) }

  backups
}

spec fn Backups.links_all(self, servers: [Name], others: [Name]) -> Bool {
  every a in servers {
    every b in others { a == b or @links(a, b) }
  }
}

fn Backups.add_cluster(edit self, members: [Name]) {
  claim @links_all(members, members)
  claim every a: Text, b: Text {
    if (old self).links(a, b) { @links(a, b) }
  }

  for server in members {
    invariant every a: Text, b: Text {
      if (old self).links(a, b) { @links(a, b) }
    }

    for done, other in members {
      invariant every b in members[..done] { b == server or @links(server, b) }

      if other != server { @link(server, other) }
    }
  }
}

fn Backups.link(edit self, server: Text, other: Text) {
  claim every a: Text, b: Text {
    @links(a, b) == ((old self).links(a, b) or (a == server and b == other))
  }

  @partners.get_or_insert(server, []).push(other)
}

pub fn Backups.partners_of(self, server: Str) -> [Text] { @partners.get(server) else [] }

pub fn Backups.partner_among(self, server: Text, listed: Set<Text>) -> Text? {
  claim (result is not none) == any other in listed { @links(server, other) }

  @partners_of(server).first_where(other => listed.has(other))
}

// Adds each candidate in turn to the servers that are `listed`, unless a partner is among them.
pub fn Backups.choose(self, candidates: [Text], take listed: Set<Text>) -> Set<Text> {
  claim every server in old listed { result.has(server) }
  claim every server in candidates {
    result.has(server) or any other in result { @links(server, other) }
  }

  for server in candidates {
    if @partner_among(server, listed) is none { listed.add(server) }
  }

  listed
}
