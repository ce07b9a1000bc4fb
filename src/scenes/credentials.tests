// Plays starts, logins and changes of password, and after each tries every password and token that
// there has ever been. It follows README.md, and uses none of the service's code.
import json
import server/scenarios { Reply, TestClient, anonymous, as_user, kill, start, wait }

pub type Person = chief | foreman | deputy | ann

pub type Step =
  | restart(boss_name: Person?, has_good_password: Bool)
  | log_in(Person)
  | change_password(Person, knows_old: Bool)

// `passwords` has each that was tried for the account, and `tokens` those that should work.
data Account {
  is_boss: Bool,
  is_shut_out: Bool = false,
  password: Text,
  passwords: List<Text> = [],
  tokens: List<TestClient> = [],
}

data Roster { accounts: Map<Person, Account>, ended: List<TestClient> = [] }

// The wait keeps a run of wrong passwords from being slowed down.
fn log_in(person: Person, password: Str) -> Reply {
  wait(1m)
  form = json.object().put("name", person.name).put("password", password)
  anonymous().post("/login", form.finish())
}

fn Roster.restart(edit self, boss_name: Person?, password: Text, is_good: Bool) {
  kill()
  start(["BOSS_NAME={boss_name?.name else ""}", "BOSS_PASSWORD={password}"])
  person = boss_name else return
  if is_good and not @accounts.has(person) {
    @accounts[person] = Account { is_boss: true, password }
  }

  edit named = @accounts.get(person) else return
  named.passwords.push(password)
  if not named.is_boss or named.is_shut_out { return }
  for other in Person.all {
    edit account = @accounts.get(other) else continue
    if other != person and account.is_boss {
      account.is_shut_out = true
      @ended.append(replace(edit account.tokens, []))
    }
  }
}

fn Roster.take_step(edit self, step: Step, secret: Text) {
  match step {
    :restart(boss_name, is_good) =>
      @restart(boss_name, if is_good { secret } else { "short" }, is_good)
    :log_in(person) => {
      edit account = @accounts.get(person) else return
      if account.is_shut_out { return }
      account.tokens.push(as_user(person.name).with_login(log_in(person, account.password)))
    }
    :change_password(person, knows_old) => {
      @take_step(:log_in(person), secret)
      edit account = @accounts.get(person) else return
      client = account.tokens.first() else return
      form = json.object()
        .put("old_password", if knows_old { account.password } else { "a wrong guess" })
        .put("password", secret)
      reply = client.post("/password", form.finish())
      expect reply.status() == if knows_old { 200 } else { 403 }
      account.passwords.push(secret)
      if knows_old {
        account.passwords.push(replace(edit account.password, secret))
        @ended.append(replace(edit account.tokens, [as_user(person.name).with_login(reply)]))
      }
    }
  }
}

// Rule 17.
fn Roster.check(self) {
  for client in @ended {
    expect client.get("/farms").status() == 401
    expect client.post("/approvals", `{"name":"ann","approved":true}`).status() == 401
  }

  for person, account in @accounts {
    for client in account.tokens {
      expect client.get("/machines").status() == if account.is_boss { 200 } else { 403 }
    }

    for password in account.passwords.filter(it => it != account.password) {
      expect log_in(person, password).status() == 401
    }

    expect log_in(person, account.password).status() == if account.is_shut_out { 403 } else { 200 }
  }
}

// The server has to have the boss chief and the farmer ann.
pub fn play(steps: [Step]) {
  var roster = Roster { accounts: Map() }
  for person in [Person.chief, :ann] {
    password = "{person.name} password"
    roster.accounts[person] = Account { is_boss: person is :chief, password }
    roster.take_step(:log_in(person), password)
  }

  for at, step in steps {
    roster.take_step(step, "secret number {at}")
    roster.check()
  }
}
