// At startup, gives the board the admin whom ADMIN_NAME and ADMIN_PASSWORD describe, or refuses to
// start. members.add_admin_from_env won't do, since it carries on with the old admin instead.
import settings
import server/account
import server/members
import server/rules
import ./state { database }

pub type WantedAdmin { name: Text, password: Password? }

// An acceptable ADMIN_PASSWORD. `hash` is for the State, since server/members makes its own.
type Password { secret: settings.Secret, hash: Text }

const password_rules = account.PasswordRules {}
const admin_role = 1

// Refuses the settings that are wrong whoever the admin is. Returns none if neither is set.
pub fn read_settings() -> WantedAdmin? {
  name = settings.text("ADMIN_NAME") else {
    if settings.secret("ADMIN_PASSWORD") is none { return none }
    fail settings.invalid("ADMIN_NAME", "is required with ADMIN_PASSWORD. Set both, or neither")
  }

  WantedAdmin { name: name.trim(), password: read_password() }  // A login trims the name too.
}

fn read_password() -> Password? {
  secret = try settings.secret("ADMIN_PASSWORD")
  hash = {
    // server/members will judge it with its accents composed, but only once the data is open.
    _ = account.check_and_hash(secret.expose(), password_rules)
    account.hash_env_password("ADMIN_PASSWORD", password_rules)
  } catch e {
    if e.cause is not :setting and e.server_kind() is not :weak_password { fail e }

    // The library's own message tells a programmer how to allow the password.
    fail settings.invalid(
      "ADMIN_PASSWORD",
      "isn't acceptable. Choose one of 8 characters to 4,096 bytes that isn't very common, blank or a hash, and has no line break or other control character",
    )
  }

  Password { secret, hash }
}

// Makes at most one change, so that a refusal or a crash never leaves the job half done.
pub fn appoint(wanted_admin: WantedAdmin?) {
  wanted = wanted_admin else {
    if not database.members().list(limit: 1).items.is_empty() { return }
    fail settings.invalid("ADMIN_NAME", "is required the first time, along with ADMIN_PASSWORD")
  }

  match database.members().by_name(wanted.name) {
    none => {
      password = wanted.password
        else fail settings.invalid("ADMIN_PASSWORD", "is required with a new name. Set it too")

      replace_admin(wanted.name, password)
    }
    some(former) if former.disabled => {
      fail settings.invalid(
        "ADMIN_NAME",
        "belongs to a former admin. Use the current admin's name, or a new one",
      )
    }
    some(admin) => if wanted.password is some(password) and has_password_changed() {
      change_password(admin.id, password)
    }
  }
}

// With no hash to compare, this has to assume that it has.
fn has_password_changed() -> Bool {
  last = database.state().admin_password_hash() else return true
  account.hash_env_password_if_changed("ADMIN_PASSWORD", password_rules, last) is not none
}

// This ends all of the admin's sessions.
fn change_password(admin_id: Str, password: Password) {
  for_login = members.hash_password(password.secret.expose(), database)
  database.change(rules.no_caller(), (state, tx) => {
    tx.allow_when_full()
    members.set_password(edit tx, admin_id, for_login, members.allowed_by_app(), database)
    state.set_admin_password_hash(password.hash)
  })
}

// Former admins are disabled, which ends their sessions, and not removed, which would free their
// names.
fn replace_admin(name: Str, password: Password) {
  for_login = members.hash_password(password.secret.expose(), database)
  database.change(rules.no_caller(), (state, tx) => {
    tx.allow_when_full()
    permission = members.allowed_by_app()
    for earlier in tx.members.list().items.filter(member => not member.disabled) {
      members.disable(edit tx, earlier.id, permission, database)
    }

    admin = members.add_account(edit tx, name, for_login, database) catch e {
      if e.server_kind() is not :bad_name { fail e }
      fail settings.invalid(
        "ADMIN_NAME",
        "isn't allowed. Choose one of 1 to 64 bytes, with no slash or invisible character",
      )
    }

    // `by_name` doesn't find a name that looks like an email address until it's confirmed.
    if admin.unconfirmed {
      members.confirm_address(edit tx, admin.id, admin.name, permission, database)
    }

    members.set_role(edit tx, admin.id, admin_role, permission, database)
    state.set_admin_password_hash(password.hash)
  })
}
