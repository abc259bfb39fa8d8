// Hatching a new snail, and waking one with her password.
import error
import server/account
import server/credentials
import server/listener
import server/rate
import ./refusal { Refusal }
import ./snail { Name }
import ./snail_id { SnailId }
import ./world { database, save_hatching }

const hatchings = rate.Rate { name: "hatchings", n: 100, per: 1h }

pub fn hatch(connection: listener.Connection, name: Name, password: Str) -> SnailId {
  if not rate.spend(hatchings, "{connection.source()}", 1) { fail Refusal.hatching_too_fast }
  hash = account.check_and_hash(
    password,
    account.PasswordRules {},
  ) catch error.Error { status: 400, .. } {
    fail Refusal.bad_password
  }

  save_hatching(name, hash)
}

pub type Waking = woken(SnailId) | wrong_password | try_later

pub fn wake(connection: listener.Connection, name: Name, password: Str) -> Waking {
  outcome = account.authenticate_conn(
    connection.socket,
    credentials.wrap_password(name, password),
    user => {
      world = database.state()
      id = try world.id_of(user)
      (Text(id), try world.password_hash(id), 0)
    },
  )
  match outcome {
    :known(caller) => {
      // The name may have changed hands while the password was being checked.
      id = SnailId(caller.caller_id)
      if database.state().id_of(name) == id { :woken(id) } else { :wrong_password }
    }
    :unknown | :bad | :expired | :bad_with_reason(_) => :wrong_password
    :down | :failed(_) => :try_later
  }
}
