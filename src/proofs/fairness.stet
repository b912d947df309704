part of fairness

// What more urgent calls lack only shrinks if one of the calls that count is suspended.
pub proof fn still_wanted(before: Links, after: Links, lowest: Int) {
  require is_same_step(before, after)
  require every at, call in before.calls {
    if call.request.priority >= lowest and call.rate > 0 { after.calls[at].rate > 0 }
  }

  claim every call in before.calls {
    if call.request.priority >= lowest {
      wanted_load(before.calls, call.request.from, call.request.priority)
          <= wanted_load(after.calls, call.request.from, call.request.priority)
        and wanted_load(before.calls, call.request.to, call.request.priority)
          <= wanted_load(after.calls, call.request.to, call.request.priority)
    }
  }
}

pub proof fn stays_accounted_for(before: Links, after: Links, lowest: Int) {
  require is_accounted_for(before, lowest)
  require is_undisturbed(before, after, lowest) and none_put_back(before, after, lowest)
  claim is_accounted_for(after, lowest)

  still_wanted(before, after, lowest)
}

// Handing out free room leaves every loss as necessary as it was.
pub proof fn stays_displaced(before: Links, after: Links, at: Size, urgent: Size) {
  require were_only_raised(before, after)
  require at < before.calls.size and urgent < before.calls.size
  require is_displaced_by(before, before.calls[at], before.calls[urgent])
  claim is_displaced_by(after, after.calls[at], after.calls[urgent])

  call = before.calls[at]
  stays_short(before, after, at, call.request.from, before.calls[urgent].request.priority)
  stays_short(before, after, at, call.request.to, before.calls[urgent].request.priority)
}

pub proof fn stays_displaced_by_fade(before: Links, after: Links, at: Size, link: Int) {
  require were_only_raised(before, after)
  require at < before.calls.size and is_displaced_by_fade(before, before.calls[at], link)
  claim is_displaced_by_fade(after, after.calls[at], link)

  stays_short(before, after, at, link, fade_priority)
}

proof fn stays_short(before: Links, after: Links, at: Size, link: Int, urgency: Int) {
  require were_only_raised(before, after) and at < before.calls.size

  spec was = before.calls[at]
  spec now = after.calls[at]

  claim if is_crowded_out(before, was, link, urgency) { is_crowded_out(after, now, link, urgency) }
  claim if accounts_for(before, was, link) { accounts_for(after, now, link) }

  prove every leeway: Int {
    kept_load(before.calls, link, was.request.priority, leeway)
      <= kept_load(after.calls, link, was.request.priority, leeway)
  }
}

pub proof fn still_nobody_profits(before: Links, after: Links) {
  require were_only_raised(before, after) and nobody_profits(before)
  claim nobody_profits(after)

  prove every link: Int {
    load_without_gains(before.calls, link) <= load_without_gains(after.calls, link)
  }

  prove every call in after.calls {
    if call.is_slowed() { not is_exposed(after, call.request) }
  } by {
    stays_unexposed(before, after, call.request)
  }
}

proof fn stays_unexposed(before: Links, after: Links, request: Request) {
  require were_only_raised(before, after)
  claim is_exposed(before, request) or not is_exposed(after, request)

  // No lesser call has resumed,
  prove every link: Int {
    resumed_below(after.calls, link, request.priority)
      <= resumed_below(before.calls, link, request.priority)
  }

  // and no link has more room.
  prove every link: Int {
    due_load(before.calls, link, request.priority) <= due_load(after.calls, link, request.priority)
  }
}

pub proof fn same_fades(before: Links, after: Links) {
  require is_same_step(before, after)
  claim every link in 0..before.capacities.size {
    has_faded(after, link) == has_faded(before, link)
  }
}

pub proof fn nobody_has_sped_up(links: Links) {
  require is_modest(links) and is_given_back(links) and none_is_undercut(links)
  claim nobody_profits(links)
}
