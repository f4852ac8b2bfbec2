// The code that a newcomer needs, if the server was started with one.
import error
import settings { Secret }
import sha256
import server/account
import server/http { Request }

pub type JoinCode { secret: Secret? }

pub fn JoinCode.from_settings() -> JoinCode {
  secret = settings.secret("JOIN_CODE")

  // `settings.has` takes an empty variable for an unset one, which would let anyone join.
  if secret is none and Env.names().has("JOIN_CODE") {
    fail settings.invalid("JOIN_CODE", "can't be empty. Unset it to let anyone join")
  }

  JoinCode { secret }
}

pub fn JoinCode.admit(self, request: Request) {
  secret = @secret else return

  // A code that can't be read as text is a wrong one.
  sent = account.text_in(request, "code") catch _ { fail not_invited() }
  if not sha256.constant_time_eq(sent, secret.expose()) { fail not_invited() }
}

fn not_invited() -> error.Error {
  error.forbidden("joining needs this server's join code", code: "not_invited")
}
