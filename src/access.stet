// Who is calling, and what they may do.
import codec
import keys { Key, Keys }
import settings
import server/auth
import server/http
import ./state { database }

pub const admin_role = 1

pub type Admin = http.Staff<Text>

pub fn read_admin_token() -> Key {
  token = Keys.get("ADMIN_TOKEN") else fail settings.invalid("ADMIN_TOKEN", "is required")
  if not keys.has_min_size(token, 16) {
    fail settings.invalid("ADMIN_TOKEN", "must have at least 16 bytes")
  }

  token
}

pub fn sign_in(admin_token: Key, request: http.SignInRequest) -> auth.SignIn<Text> {
  proof = auth.verify_key("ADMIN_TOKEN", request.bearer(), admin_token) catch e {
    return auth.key_unavailable(e)
  }

  if proof is not none { return auth.by_proof(proof, admin_role) }

  // The admin's id is "ADMIN_TOKEN", which no account's lower-case name can equal.
  auth.by_hash(request.bearer(), hash => {
    (name, _) =
      database.state().accounts.find(it => it.token_hash, codec.hex(hash)) else return :unknown
    :found(name, 0)
  })
}
