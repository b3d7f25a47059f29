// Who a client is. Stations deliver packets, and the team does everything else.
import net
import server/auth_throttle
import server/config
import ./rejection { Rejection }

pub type Role = station | team
pub type Client { pub readonly name: Text, pub readonly role: Role }

pub type Credentials { stations: config.Tokens, team: config.Tokens }

pub fn Credentials.from_env() -> Credentials {
  stations = config.tokens_from_env("STATION_TOKENS")
  team = config.tokens_from_env("TEAM_TOKENS")
  Credentials { stations, team }
}

// The client names its role, so that a good token never counts as a wrong try at the other one.
pub fn Credentials.sign_in(self, socket: net.Conn, role: Role, token: Str) -> Client {
  // A client gets a role only by a token from that role's list.
  claim if succeeds {
    result.role == role and any auth_throttle.verify_token_text(_, given, known) returned outcome {
      outcome is :valid(_)
        and given == token
        and identical(known, if role == :team { @team } else { @stations })
    }
  }

  tokens = match role {
    :station => @stations
    :team => @team
  }

  match auth_throttle.verify_token_text(socket, token, tokens) {
    :valid(name) => Client { name, role }
    :invalid => fail Rejection.denied
    :try_later => fail Rejection.busy
  }
}
