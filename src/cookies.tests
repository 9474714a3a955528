import keys { FakeKeys }

with Keys, KeyChecks = FakeKeys.new()

const home = Endpoint { address: :v4(1), port: 5000 }
const token = Token { high: 1, low: 2 }

test "a cookie is good for 10 to 20 seconds" {
  jar = CookieJar.new()
  cookie = jar.issue(home, token, each(30s, 39999ms))
  expect jar.accepts(cookie, home, token, each(39999ms, 40s, 49999ms))
  expect not jar.accepts(cookie, home, token, 50s)
}

test "a cookie is tied to all of its address and token, and to the relay that made it" {
  jar = CookieJar.new()
  cookie = jar.issue(home, token, 0s)
  expect not jar.accepts(cookie, Endpoint { ..home, address: :v4(2) }, token, 0s)
  expect not jar.accepts(cookie, Endpoint { ..home, port: 5001 }, token, 0s)
  expect not jar.accepts(cookie, home, Token { ..token, high: 3 }, 0s)
  expect not jar.accepts(cookie, home, Token { ..token, low: 3 }, 0s)
  expect not CookieJar.new().accepts(cookie, home, token, 0s)
}
