// Chooses the transmitter for a dispatcher's reply.
part proofs/steering

import ./county { County, Name, SiteId }
import ./voter { Voter }

// The reply goes to the transmitter whose sites carried the most of this many of the latest frames.
const window_frames = 10

// The site that carried each frame, with the latest last. Every site keeps a window's worth, since
// those count again if the sites that came after it are sidelined.
pub type Steering {
  // This is frozen, or every report and key would copy it.
  pub readonly carriers: Frozen<List<SiteId>> = Frozen.of([]),
  // For the claims, every frame that has been counted and not forgotten, however old.
  pub readonly history: ProofOnly<List<SiteId>> = proof_only([]),
}
  // Only frames that can never count again are dropped,
  claim @carriers.value == latest_of_each(@history)
  // so the window is always the latest ten of them all.
  claim @carriers.last_items(10) == @history.last_items(10)

// The latest ten frames of each site.
spec fn latest_of_each(frames: [SiteId]) -> [SiteId] {
  oldest = frames.first() else return []
  later = frames[1..]
  if later.count(site => site == oldest) < 10 {
    [oldest] + latest_of_each(later)
  } else {
    latest_of_each(later)
  }
}

pub fn Steering.new() -> Steering { Steering {} }

// Call this once for each voted frame in which a site was selected.
pub fn Steering.count_frame(edit self, site: SiteId) {
  // The frame joins the window, and only the oldest leaves it.
  claim @carriers.last_items(10) == (old @carriers.value + [site]).last_items(10)
  claim @history == old @history + [site]
  claim every carrier in @carriers.value { carrier == site or (old @carriers.value).has(carrier) }

  var carriers = copy @carriers.value
  if carriers.count(other => other == site) >= window_frames
      and carriers.find(site) is some(oldest) {
    _ = carriers.remove(oldest)
  }

  carriers.push(site)
  @carriers = Frozen.of(carriers)
  proof adding_keeps_latest(@history, site)
  @history = proof_only(@history + [site])
  proof window_is_kept(@history)
}

// Call this whenever a site may have been disabled or found stuck. What it carried was probably
// noise, and the reply should go to the caller before that.
pub fn Steering.forget_sidelined(edit self, voter: Voter) {
  claim @history == (old @history).filter(site => voter.is_healthy(site))
  claim every site in @carriers.value { voter.is_healthy(site) }

  @carriers = Frozen.of(@carriers.filter(site => voter.receivers[site].health(voter.tuning) is :ok))
  proof forgetting_keeps_latest(@history, voter)
  @history = proof_only(@history.filter(site => voter.is_healthy(site)))
  proof window_is_kept(@history)
}

// Whether this is where README.md's rule sends the reply.
pub spec fn Steering.steers_to(self, county: County, voter: Voter, transmitter: Name) -> Bool {
  if voter.selection is some(selected) and voter.forced == selected.site {
    county.sites.get(selected.site)?.transmitter == transmitter
  } else if @history.is_empty() {
    county.transmitters.first() == transmitter
  } else {
    window = @history.last_items(10)
    window.all(site => site < county.sites.size)
      and is_commonest(transmitter, window.map(site => county.sites[site].transmitter))
  }
}

// No name is commoner than the winner, and none that ties with it comes after its last place.
spec fn is_commonest(winner: Name, names: [Name]) -> Bool {
  any place in 0..names.size {
    names[place] == winner and every at, name in names {
      lead = names.count(other => other == winner) - names.count(other => other == name)
      lead > 0 or (lead == 0 and at <= place)
    }
  }
}

pub fn Steering.transmitter(self, county: County, voter: Voter) -> Name {
  claim @steers_to(county, voter, result)

  // Four frames elsewhere can't take the reply from a site that carried the other six.
  claim every id, site in county.sites {
    if @history.last_items(10).count(carrier => carrier == id) >= 6
        and (voter.forced is none or voter.forced != voter.selection?.site) {
      result == site.transmitter
    }
  }

  if voter.forced is some(site) and voter.selection?.site == site {
    return county.sites[site].transmitter
  }

  window = @carriers.last_items(window_frames)
  names = window.map(site => county.sites[site].transmitter)

  // Each of a site's frames is one of its transmitter's.
  prove every id, site in county.sites {
    window.count(carrier => carrier == id) <= names.count(name => name == site.transmitter)
  }

  commonest(names) else county.transmitters[0]
}

// A tie goes to the name that comes last.
fn commonest(names: [Name]) -> Name? {
  claim if result is some(winner) { is_commonest(winner, names) } else { names.is_empty() }
  claim every name in names {
    if 2 * names.count(other => other == name) > names.size { result == name }
  }

  names.reversed().max_by(name => names.count(other => other == name))
}
