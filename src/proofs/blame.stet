part of blame

// A link that hasn't faded is only short if a more urgent call has started.
proof fn only_a_start_is_short(links: Links, call: Call, link: Int) {
  require links.calls.has(call) and is_on(call, link) and call.has_lost()
  claim if not has_faded(links, link)
      and every other in links.calls { not presses_on(other, link, call.request.priority) } {
    not accounts_for(links, call, link)
      and (call.rate > 0 or could_keep(links, call, link, call.request.priority))
  }
}

// Handing out free room leaves every loss as necessary as it was.
pub proof fn stay_explained(before: Links, after: Links, blames: [Blame]) {
  require fairness.were_only_raised(before, after)
  require explain_losses(before, blames) and fairness.nobody_profits(before)
  claim explain_losses(after, blames) and fairness.nobody_profits(after)

  prove every at, call in after.calls {
    if call.has_lost() and blames[at] is :displaced_by(urgent) {
      is_displaced_by(after, call, after.calls[urgent])
    }
  } by {
    if blames[at] is :displaced_by(named) { fairness.stays_displaced(before, after, at, named) }
  }

  prove every at, call in after.calls {
    if call.has_lost() and blames[at] is :faded(link) { is_displaced_by_fade(after, call, link) }
  } by {
    if blames[at] is :faded(named) { fairness.stays_displaced_by_fade(before, after, at, named) }
  }

  fairness.still_nobody_profits(before, after)
}
