// Who may connect. A token says which site or console its holder is.
import net
import server/auth_throttle
import server/config
import ./county { County, Name, SiteId }
import ./protocol { SignIn }

pub type Client = site(SiteId) | console(Name)
pub type Refusal = denied | try_later | too_many

pub type Roster { county: County, sites: config.Tokens, consoles: config.Tokens }

pub fn read_roster(county: County) -> Roster {
  sites = config.tokens_from_env("SITE_TOKENS")
  for name in sites.names() {
    if county.find_site(name) is none {
      fail config.exit_error(2, "SITE_TOKENS: {name} isn't one of the county's sites")
    }
  }

  consoles = config.tokens_from_env("CONSOLE_TOKENS")
  for name in consoles.names() {
    if Name.of(name) is none {
      fail config.exit_error(2, "CONSOLE_TOKENS: {name} isn't a name")
    }
  }

  // Otherwise a token that was taken from a hilltop could key the transmitters.
  if sites.overlaps(consoles) {
    fail config.exit_error(2, "a site and a console share a token")
  }

  Roster { county, sites, consoles }
}

pub fn Roster.identify(self, socket: net.Conn, sign_in: SignIn) -> Client {
  match sign_in.role {
    :site => {
      name = owner(socket, sign_in.token, @sites)
      :site(@county.find_site(name) else panic("read_roster checked the sites' names"))
    }
    :console => {
      name = owner(socket, sign_in.token, @consoles)
      :console(Name.of(name) else panic("read_roster checked the consoles' names"))
    }
  }
}

fn owner(socket: net.Conn, token: Str, tokens: config.Tokens) -> Text {
  match auth_throttle.verify_token_text(socket, token, tokens) {
    :valid(name) => name
    :invalid => fail Refusal.denied
    :try_later => fail Refusal.try_later
  }
}
