// Chooses the transmitter for a dispatcher's reply.
import ./county { County, Name, SiteId }
import ./voter { Voter }

// The sites that have been selected, with the latest last. A site is forgotten when it's sidelined,
// since what it carried was probably noise, and the reply should go to the caller before that.
pub type Steering { recent_sites: List<SiteId> = [] }

pub fn Steering.new() -> Steering { Steering {} }

// Call this after each change to the voter.
pub fn Steering.follow(edit self, voter: Voter) {
  @recent_sites.retain(site => {
    site != voter.selection?.site and voter.receivers[site].health(voter.tuning) is :ok
  })

  if voter.selection is some(selected) { @recent_sites.push(selected.site) }
}

pub fn Steering.transmitter(self, county: County) -> Name {
  site = @recent_sites.last() else return county.transmitters[0]
  county.sites[site].transmitter
}
