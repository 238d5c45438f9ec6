// How people sign in, and how much one caller can make the store hold.
import server/members
import server/saved_state
import ./roles { Role }

// Users sign in with an email address that they've shown is theirs. Their session is in a cookie.
pub const options: saved_state.Options = saved_state.Options {
  members: members.Options {
    token_transport: :cookie,
    names: :confirmed_emails,
    // So that an admin who leaves can be removed by another.
    top_role: Role.admin.rank(),
    max_hourly_sign_ups_per_ip: 60,
  },

  // The answer to each change is held for a day, so this sets how much memory one account can
  // take.
  max_idempotency_keys_per_caller: 2_000,
}
