// Keeps servers that back each other up out of the same night.
import ./rules
import ./site { Name, Site }

// The site's backups, indexed by server.
pub type Backups { partners: Map<Text, List<Text>> }

pub spec fn Backups.links(self, a: Text, b: Text) -> Bool {
  @partners.get(a) is some(others) and others.has(b)
}

pub spec fn Backups.matches(self, site: Site) -> Bool {
  every a: Text, b: Text { @links(a, b) == rules.are_partners(site, a, b) }
}

pub fn Backups.new(site: Site) -> Backups {
  claim result.matches(site)

  var backups = Backups { partners: Map() }
  for members in site.backups { backups.add_cluster(members) }

  backups
}

spec fn is_pair_from(a: Text, b: Text, firsts: [Name], seconds: [Name]) -> Bool {
  a != b and (any x in firsts { x == a }) and (any y in seconds { y == b })
}

fn Backups.add_cluster(edit self, members: [Name]) {
  claim every a: Text, b: Text {
    @links(a, b) == ((old self).links(a, b) or is_pair_from(a, b, members, members))
  }

  for at, server in members {
    for done, other in members {
      invariant every a: Text, b: Text {
        @links(a, b)
          == ((old self).links(a, b)
            or is_pair_from(a, b, members[..at], members)
            or is_pair_from(a, b, [server], members[..done]))
      }

      if other != server { @link(server, other) }
    }
  }
}

fn Backups.link(edit self, server: Text, other: Text) {
  claim every a: Text, b: Text {
    @links(a, b) == ((old self).links(a, b) or (a == server and b == other))
  }

  @partners.get_or_insert(server, []).push(other)
}

pub fn Backups.partners_of(self, server: Str) -> [Text] { @partners.get(server) else [] }

pub fn Backups.partner_among(self, server: Text, listed: Set<Text>) -> Text? {
  claim (result is not none) == any other in listed { @links(server, other) }
  claim if result is some(other) { listed.has(other) and @links(server, other) }

  @partners_of(server).first_where(other => listed.has(other))
}
