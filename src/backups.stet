// Keeps servers that back each other up out of the same night.
import ./site { Site }

// The site's backups, indexed by server.
pub type Backups { partners: Map<Text, List<Text>> }

pub fn Backups.new(site: Site) -> Backups {
  var partners = Map<Text, List<Text>>()
  for members in site.backups {
    for server in members {
      for other in members {
        if other != server { partners.get_or_insert(server, []).push(other) }
      }
    }
  }

  Backups { partners }
}

pub fn Backups.partners_of(self, server: Str) -> [Text] { @partners.get(server) else [] }

pub fn Backups.partner_among(self, server: Str, listed: Set<Text>) -> Text? {
  @partners_of(server).first_where(other => listed.has(other))
}

// Adds each candidate in turn to the servers that are `listed`, unless a partner is among them.
pub fn Backups.choose(self, candidates: [Text], take listed: Set<Text>) -> Set<Text> {
  for server in candidates {
    if @partner_among(server, listed) is none { listed.add(server) }
  }

  listed
}
