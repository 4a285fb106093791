// Chooses the transmitter for a dispatcher's reply.
import ./county { County, Name, SiteId }
import ./voter { Voter }

// The reply goes to the transmitter whose sites carried the most of this many of the latest frames.
const window_frames = 10

// The site that carried each frame, with the latest last. Every site keeps a window's worth, since
// those count again if the sites that came after it are sidelined.
pub type Steering {
  carriers: Frozen<List<SiteId>> = Frozen.of([]),  // Frozen, or every report and key would copy it.
}

pub fn Steering.new() -> Steering { Steering {} }

// Call this once for each voted frame in which a site was selected.
pub fn Steering.count_frame(edit self, site: SiteId) {
  var carriers = copy @carriers.value
  if carriers.count(other => other == site) >= window_frames
      and carriers.find(site) is some(oldest) {
    _ = carriers.remove(oldest)
  }

  carriers.push(site)
  @carriers = Frozen.of(carriers)
}

// Call this whenever a site may have been disabled or found stuck. What it carried was probably
// noise, and the reply should go to the caller before that.
pub fn Steering.forget_sidelined(edit self, voter: Voter) {
  @carriers = Frozen.of(@carriers.filter(site => voter.receivers[site].health(voter.tuning) is :ok))
}

pub fn Steering.transmitter(self, county: County, voter: Voter) -> Name {
  if voter.forced is some(site) and voter.selection?.site == site {
    return county.sites[site].transmitter
  }

  // The latest comes first, so that it wins a tie.
  window =
    @carriers.last_items(window_frames).reversed().map(site => county.sites[site].transmitter)
  window.max_by(name => window.count(other => other == name)) else county.transmitters[0]
}
