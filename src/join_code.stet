// The code that a new member has to give, if the operator has set one.
import error
import settings
import sha256
import server/account
import server/http
import server/members
import server/rate

pub type JoinCode { secret: settings.Secret? }

pub fn JoinCode.from_settings() -> JoinCode {
  secret = settings.secret("JOIN_CODE")

  // The library takes an empty setting for none, which would let everyone in.
  if secret is none and Env.names().has("JOIN_CODE") {
    fail settings.invalid("JOIN_CODE", "is empty, so give it a code or unset it")
  }

  JoinCode { secret }
}

// The library's own limit on joining never sees a wrong code, so this is the same limit again.
const hourly_tries = members.Options {}.max_hourly_sign_ups_per_ip
const tries = rate.Rate { name: "join_codes", n: hourly_tries, per: 1h, burst: hourly_tries }

pub fn JoinCode.check(self, request: http.Request) {
  claim if succeeds and @secret is some(secret) {
    any account.text_if_sent(_, _) returned sent { sent is some(code) and code == secret.expose() }
  }

  secret = @secret else return

  // This comes first, or a guesser who was past the limit could still tell the right code.
  rate.enforce(tries, "{request.source()}")
  sent = account.text_if_sent(request, "code") catch _ { none }
  if not (sent is some(code) and sha256.constant_time_eq(code, secret.expose())) {
    fail error.forbidden("joining needs the right code", code: "wrong_join_code")
  }
}
