// A datagram's sender can be forged, to aim a match's traffic at someone else or to fill the lounge
// from addresses that don't exist. So the relay first sends a cookie to each new address, and goes
// on only if it comes back. It keeps nothing until then.
import addr { Endpoint }
import keys { Key }
import ./messages { Cookie, Token }
import ./uptime { Uptime }

// A cookie is good in the period that it was made in, and the next. Two periods have to be less
// than the lounge's `memory_span`, so that a late join can't outlive the memory of its token.
const period = 10s

pub type CookieJar { key: Key }

pub fn CookieJar.new() -> CookieJar { CookieJar { key: Keys.random() } }

pub fn CookieJar.issue(self, to: Endpoint, token: Token, now: Uptime) -> Cookie {
  match Keys.sign(@key, message(to, token, now / period)) {
    :ok(signature) => Cookie.of(signature) else panic("a random key signs with SHA-256")
    :refused => fail keys.CheckError.refused
    :timed_out | :canceled | :malformed => fail NoAnswer {}
  }
}

pub fn CookieJar.accepts(self, cookie: Cookie, from: Endpoint, token: Token, now: Uptime) -> Bool {
  for age in 0..2 {
    if keys.verify(@key, message(from, token, now / period - age), cookie) is not none {
      return true
    }
  }

  false
}

fn message(address: Endpoint, token: Token, period_number: Int) -> keys.Message {
  "cookie {address.text()} {token.high} {token.low} {period_number}"
}
