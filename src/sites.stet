// The sites that the relay serves, as the sites file lists them.
import json { Json }
import settings
import server/config
import ./units { Priority, Rate }

const max_name_size = 64

pub type SiteName = Text where is_site_name(it), "must be 1 to 64 of a-z, 0-9 and -"

fn is_site_name(name: Str) -> Bool {
  1 <= name.size <= max_name_size and name.bytes.all(byte => byte is 'a'..='z' | '0'..='9' | '-')
}

pub data Site is Json {
  name: SiteName,
  capacity: Rate,          // the most that its link can carry
  max_priority: Priority,  // the highest that its callers may ask for
  operator: Bool = false,  // whether its callers may set the links' capacities
}

// Reads the sites file, and checks that it names the same sites as the tokens do.
pub fn load(file: Path, tokens: config.Tokens) -> List<Site> {
  sites = settings.json_file<List<Site>>(file)
  var names = Set<Text>()
  for site in sites {
    if not names.add(site.name) { fail config.exit_error(2, "{site.name} is listed twice") }
    if not tokens.has(site.name) { fail config.exit_error(2, "{site.name} has no token") }
  }

  for name in tokens.names() {
    if not names.has(name) {
      fail config.exit_error(2, "{name} has a token, but isn't a site")
    }
  }

  sites
}
