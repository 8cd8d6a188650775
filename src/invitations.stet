// Decides who may join, by the setting JOIN_CODE.
import settings { Secret }
import sha256

const min_code_bytes = 16

// With no code, anyone may join.
pub type Invitations { code: Secret? }

pub fn from_settings() -> Invitations {
  // `settings` takes an empty variable for an unset one, which would let everyone in.
  if not settings.has("JOIN_CODE") and not Env.names().has("JOIN_CODE") {
    return Invitations { code: none }
  }

  if settings.secret("JOIN_CODE") is some(code)
      and code.expose().exact_bytes().size >= min_code_bytes {
    return Invitations { code }
  }

  fail settings.invalid(
    "JOIN_CODE",
    "must have at least {min_code_bytes} bytes, or be unset to let anyone join",
  )
}

pub fn Invitations.admits(self, given: Str?) -> Bool {
  claim result
    == if @code is some(code) { given is some(text) and text == code.expose() } else { true }

  code = @code else return true
  given is some(text) and sha256.constant_time_eq(text, code.expose())
}
