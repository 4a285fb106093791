// Why ten frames of each site are enough to know the latest ten, whichever sites are sidelined.
part of steering

proof fn ten_are_kept(frames: [SiteId], site: SiteId) {
  claim latest_of_each(frames).count(other => other == site)
    == min(frames.count(other => other == site), 10)

  if not frames.is_empty() { ten_are_kept(frames[1..], site) }
}

proof fn window_is_kept(frames: [SiteId]) {
  claim latest_of_each(frames).last_items(10) == frames.last_items(10)

  if not frames.is_empty() { window_is_kept(frames[1..]) }
}

spec fn with_room_for(kept: [SiteId], site: SiteId) -> [SiteId] {
  if kept.count(other => other == site) >= 10 and kept.find(site) is some(oldest) {
    kept.without(oldest)
  } else {
    kept
  }
}

proof fn adding_keeps_latest(frames: [SiteId], site: SiteId) {
  claim latest_of_each(frames + [site]) == with_room_for(latest_of_each(frames), site) + [site]

  if not frames.is_empty() {
    prove (frames + [site])[1..] == frames[1..] + [site]
    adding_keeps_latest(frames[1..], site)
    ten_are_kept(frames[1..], site)
  }
}

proof fn forgetting_keeps_latest(frames: [SiteId], voter: Voter) {
  claim latest_of_each(frames.filter(site => voter.is_healthy(site)))
    == latest_of_each(frames).filter(site => voter.is_healthy(site))

  if not frames.is_empty() { forgetting_keeps_latest(frames[1..], voter) }
}
