// Who may sign up. Whoever runs the server sets JOIN_CODE, and gives it to those they invite.
import error
import settings
import sha256
import server/account
import server/http

const min_characters = 16

// If there's no secret, nobody can sign up.
pub type JoinCode { secret: settings.Secret? }

pub fn read_code() -> JoinCode {
  secret = settings.secret("JOIN_CODE")
  if secret is some(code) and code.expose().char_count() < min_characters {
    fail settings.invalid("JOIN_CODE", "must have at least {min_characters} characters")
  }

  JoinCode { secret }
}

// Refuses a request whose body doesn't have this as its `code`.
pub fn JoinCode.require_in(self, request: http.Request) {
  claim succeeds == any account.text_if_sent(asked, field) returned some(sent) {
    identical(asked, request)
      and field == "code"
      and @secret is some(code)
      and sent == code.expose()
  }

  // A code that can't be read, such as a number, is as wrong as any other.
  given = account.text_if_sent(request, "code") catch _ { none }
  is_right =
    given is some(sent) and @secret is some(code) and sha256.constant_time_eq(sent, code.expose())
  if not is_right {
    fail error.forbidden("that isn't the code for joining", code: "bad_code")
  }
}
