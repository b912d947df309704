// The lines that callers are sent without asking.
import bytes { Bytes }
import ./calls { Call, CallId }
import ./changes { Cause, Change }
import ./sites { Site }

// Why a call is over. It's `taken` for the rest of a site's callers when one of them answers.
pub type Ending = hung_up | disconnected | no_answer | taken

// How a call is named to people who may not be on it.
pub data Label is Bytes { id: CallId, from: Text, to: Text, priority: Int }

pub fn Label.new(all_sites: [Site], call: Call) -> Label {
  request = call.request
  Label {
    id: call.id,
    from: all_sites[request.from].name,
    to: all_sites[request.to].name,
    priority: request.priority,
  }
}

pub Label is Shown {
  fn text(self) -> Text { "{@id} {@from} {@to} {@priority}" }
}

// What a warning or an entry names as the cause of a call's loss.
pub type Culprit = call(Label) | link(site: Text)

pub Culprit is Bytes

pub fn Culprit.new(all_sites: [Site], cause: Cause) -> Culprit {
  match cause {
    :call(urgent) => :call(Label(all_sites, urgent))
    :link(link) => :link(all_sites[link].name)
  }
}

pub Culprit is Shown {
  fn text(self) -> Text {
    match self {
      :call(label) => "{label}"
      :link(site) => "LINK {site}"
    }
  }
}

pub fn ring(all_sites: [Site], call: Call) -> Text {
  "RING {call.id} {all_sites[call.request.from].name} {call.request.priority} {call.rate}"
}

pub fn answered(id: CallId) -> Text { "ANSWERED {id}" }

pub fn hear(id: CallId, words: Str) -> Text { "HEAR {id} {words}" }

pub fn ended(id: CallId, ending: Ending) -> Text { "ENDED {id} {ending.name}" }

pub fn priority(call: Call) -> Text { "PRIORITY {call.id} {call.request.priority}" }

pub fn capacity(site: Str, rate: Int) -> Text { "CAPACITY {site} {rate}" }

pub fn changed(all_sites: [Site], change: Change) -> Text {
  line = "{effect(change.previous_rate, change.call.rate)} {change.call.id} {change.call.rate}"
  cause = change.by else return line
  "{line} BY {Culprit(all_sites, cause)}"
}

pub fn effect(previous_rate: Int, rate: Int) -> Str {
  match (previous_rate, rate) {
    (_, 0) => "SUSPENDED"
    (0, _) => "RESUMED"
    else => if rate < previous_rate { "SLOWED" } else { "RAISED" }
  }
}
