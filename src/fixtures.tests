// Short ways to write calls and links in tests.
import ./calls { Request }
import ./links { Links }
import ./units { Priority, Rate, SiteId }

pub fn request(
  from: SiteId,
  to: SiteId,
  priority: Priority,
  preferred: Rate,
  minimum: Rate,
) -> Request {
  Request { from, to, priority, preferred, minimum }
}

// Returns links on which these calls have no rate yet.
pub fn waiting(capacities: [Rate], requests: [Request]) -> Links {
  var links = Links(capacities)
  for at, each in requests { links.add(at + 1, each) }
  links
}

pub fn rates(links: Links) -> List<Rate> { links.calls.map(call => call.rate) }
