// The state that all connections share, and what each command does to it. Nothing here waits. A
// command runs on a draft, so one that's refused changes nothing.
import shared_state { SharedState, Tx, Visitor }
import ./board { Board }
import ./callers { CallerId, Callers }
import ./protocol { Command, listing }
import ./sites { Site }
import ./units { SiteId }

pub shared port Shared = SharedState<Exchange>

pub type Exchange {
  sites: Frozen<List<Site>>,
  board: Frozen<Board>,  // frozen, so that only the commands that change it copy it
  pub callers: Callers = Callers(),
}

fn Exchange.visit_tables(edit self, edit visitor: Visitor) { @callers.visit_tables(edit visitor) }

fn Exchange.new(sites: [Site]) -> Exchange {
  Exchange {
    sites: Frozen.of(copy sites),
    board: Frozen.of(Board(sites.map(site => site.capacity))),
  }
}

pub fn new(sites: [Site]) -> SharedState<Exchange> {
  shared_state.new(Exchange(sites), Exchange.visit_tables)
}

fn Exchange.find_site(self, name: Str) -> SiteId? { @sites.find_where(site => site.name == name) }

// ## Callers

// Returns none if the site has too many callers already.
pub fn Exchange.join(edit self, edit tx: Tx, site_name: Str) -> CallerId? {
  site = @find_site(site_name) else panic("every token is a site's")
  caller = try @callers.join(site)
  @callers.tell(edit tx, caller, "OK {site_name}")
  caller
}

pub fn Exchange.leave(edit self, caller: CallerId) { @callers.leave(caller) }

// The reply goes in the caller's outbox, so that it's in order with their notices.
pub fn Exchange.run(edit self, edit tx: Tx, caller: CallerId, command: Command) {
  reply: Text = match command {
    :ping => "OK"
    :list_links => listing(@link_lines())
  }

  @callers.tell(edit tx, caller, reply)
}

// ## Listings

fn Exchange.link_lines(self) -> List<Text> {
  List.filled_by(@sites.size, link => {
    site = @sites[link]
    "LINK {site.name} {site.capacity - @board.links.room_on(link)} {site.capacity}"
  })
}
