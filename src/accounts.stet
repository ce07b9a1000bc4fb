// Signing up, logging in and approval. Everyone who signs up is a farmer, and main.stet adds the
// boss.
import error
import json { Json }
import server/http { Anyone, NoLimit, Request, Response, SignedIn, Staff }
import server/members
import server/rules
import server/verbs { Verbs }
import ./state { boss_role, database }

pub fn add_routes(edit router: http.Router<Text>) {
  router.write("POST /logout", log_out)
  router.write("POST /approvals", set_approval)

  // These hash a password, so they get a longer time limit.
  router.with(members.slow, group => {
    group.write("POST /join", join)
    group.write("POST /login", log_in)
  })
}

// server/members limits these two itself.
fn join(_: Anyone<NoLimit>, request: Request) -> Response {
  members.sign_up_by_name(request, database)
}

fn log_in(_: Anyone<NoLimit>, request: Request) -> Response {
  members.log_in_by_name(request, database)
}

fn log_out(caller: SignedIn<Text>, request: Request) -> Response {
  members.log_out(request, caller, database)
}

data ApprovalForm is Json { name: Text, approved: Bool }

fn set_approval(boss: Staff<Text>, request: Request, form: ApprovalForm) -> Response {
  database.write(request, boss, (state, tx) => {
    // A name may look like an email address. Nothing confirms those, so `by_name` would miss it.
    member = error.found(tx.members.any_by_name(form.name))
    if member.role >= boss_role { fail error.not_found() }
    state.approvals.put(member.id, form.approved)
    http.empty(204)
  })
}

// In data from before there were approvals, the accounts that own a farm start approved.
pub fn approve_earlier_farmers() {
  if database.state().has_approvals { return }

  database.change(rules.no_caller(), (state, _) => {
    if state.has_approvals { return }
    for id in state.farm_owners() { state.approvals.put(id, true) }
    state.has_approvals = true
  })
}
