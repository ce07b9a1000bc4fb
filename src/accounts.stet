// Signing up, logging in, passwords and approval. Everyone who signs up is a farmer, and the boss
// comes from the settings.
import error
import json { Json }
import settings
import server/account
import server/http { Anyone, NoLimit, Request, Response, SignedIn, Staff }
import server/members
import server/rules
import server/verbs { Verbs }
import ./state { boss_role, database, State }

pub fn add_routes(edit router: http.Router<Text>) {
  router.write("POST /logout", log_out)
  router.write("POST /approvals", set_approval)

  // These hash a password, so they get a longer time limit.
  router.with(members.slow, group => {
    group.write("POST /join", join)
    group.write("POST /login", log_in)
    group.write("POST /password", change_password)
  })
}

// server/members limits these two itself.
fn join(_: Anyone<NoLimit>, request: Request) -> Response {
  members.sign_up_by_name(request, database)
}

fn log_in(_: Anyone<NoLimit>, request: Request) -> Response {
  members.log_in_by_name(request, database)
}

fn log_out(caller: SignedIn<Text>, request: Request) -> Response {
  members.log_out(request, caller, database)
}

// This ends all of the account's sessions, and adds a new one's token to the reply.
fn change_password(caller: SignedIn<Text>, request: Request) -> Response {
  old_password = account.password_in(request, "old_password")
  password = account.password_in(request)
  members.new_password(request, caller, old_password, password, database, (_, member) => {
    member.to_response()
  })
}

// Adds the boss whom BOSS_NAME names, if that name is new, and shuts out every other. Nothing
// changes if it names a farmer, or a boss who has been shut out.
pub fn appoint_boss() {
  members.add_admin_from_env("BOSS_NAME", "BOSS_PASSWORD", database, role: boss_role)
  name = settings.text("BOSS_NAME") else return
  accounts = database.members()
  boss = accounts.any_by_name(name) else return
  others = accounts.list().items.filter(member => is_boss(member) and member.id != boss.id)

  // An ordinary start saves nothing, so that it still works on a full disk.
  if not is_boss(boss) or others.is_empty() { return }

  database.change(rules.no_caller(), (_, tx) => {
    tx.allow_when_full()
    for other in others {
      members.disable(edit tx, other.id, members.allowed_by_app(), database)
    }
  })
}

fn is_boss(member: members.Member) -> Bool { member.role >= boss_role and not member.disabled }

data ApprovalForm is Json { name: Text, approved: Bool }

fn set_approval(boss: Staff<Text>, request: Request, form: ApprovalForm) -> Response {
  database.write(request, boss, (state, tx) => {
    // A name may look like an email address. Nothing confirms those, so `by_name` would miss it.
    member = error.found(tx.members.any_by_name(form.name))
    if member.role >= boss_role { fail error.not_found() }
    state.approvals.put(member.id, form.approved)
    http.empty(204)
  })
}

// In data from before there were approvals, the accounts that own a farm start approved.
pub fn approve_earlier_farmers() {
  if database.state().has_approvals { return }

  database.change(rules.no_caller(), (state, _) => {
    if state.has_approvals { return }
    approve_owners(edit state)
    state.has_approvals = true
  })
}

fn approve_owners(edit state: State) {
  // The proof that only the boss approves anyone else rests on these.
  claim every id: Text {
    state.approvals.row(id) == (old state).approvals.row(id) or (old state).farm_owners().has(id)
  }

  claim identical(state, State { ..old state, approvals: state.approvals })

  for id in state.farm_owners() { state.approvals.put(id, true) }
}
