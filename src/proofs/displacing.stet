part of displacing

// If the lesser calls were all at their minimums, and rates have only risen since, then slowing
// them again leaves no more room than there was.
proof fn only_sped_up(slowed: Links, links: Links, priority: Int) {
  require same_calls(slowed.calls, links.calls)
  require every at, call in slowed.calls { call.rate <= links.calls[at].rate }
  require every call in slowed.calls {
    call.request.priority >= priority or call.rate <= call.request.minimum
  }

  claim every link in 0..links.capacities.size {
    load(slowed.calls, link, 1) <= slowed_load(links.calls, link, priority)
  }
}
