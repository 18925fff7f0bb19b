// Signing up, logging in and leaving, and the roles that the lead gives out.
import error
import json { Json }
import server/account
import server/http { Anyone, NoLimit, Request, Response, SignedIn }
import server/members
import server/verbs { Verbs }
import ./access { Lead, Role }
import ./paging { Page, Wanted }
import ./state { database }

pub fn add_routes(edit router: http.Router<Text>) {
  router.write("POST /logout", log_out)
  router.read("GET /members", list)
  router.write("PUT /members/:name/role", set_role)

  // These hash a password, so they get a longer time limit.
  router.with(members.slow, group => {
    group.write("POST /join", join)
    group.write("POST /login", log_in)
    group.write("DELETE /me", leave)
  })
}

// server/members limits these two itself.
fn join(_: Anyone<NoLimit>, request: Request) -> Response {
  members.sign_up_by_name(request, database)
}

fn log_in(_: Anyone<NoLimit>, request: Request) -> Response {
  members.log_in_by_name(request, database)
}

fn log_out(caller: SignedIn<Text>, request: Request) -> Response {
  members.log_out(request, caller, database)
}

// Ten minutes after logging in, a member has to send their password to do this.
fn leave(caller: SignedIn<Text>, request: Request) -> Response {
  password = account.password_if_sent(request)
  members.confirm_caller(request, caller, password, database, grace: 600s)
  database.write(request, caller, (_, tx) => {
    // As in `set_role`, only another lead can end someone's time as a lead.
    if tx.members.get(tx.user_id)?.role == Role.lead.level {
      fail error.conflict("another lead has to change your role first", code: "own_role")
    }

    members.remove_account(edit tx, tx.user_id, members.as_self(), database)
    http.empty(204)
  })
}

data MemberView is Json { name: Text, role: Role }

fn list(_: Lead, wanted: Wanted) -> Page<MemberView> {
  page = database.members().list(wanted.from, wanted.limit)
  items =
    page.items.map(member => MemberView { name: member.name, role: access.role_at(member.role) })
  Page { items, next: page.next }
}

data NewRole is Json { role: Role }

fn set_role(lead: Lead, request: Request, name: Str, new: NewRole) -> Response {
  database.write(request, lead.caller, (_, tx) => {
    member = error.found(tx.members.any_by_name(name))

    // Otherwise the shop could be left with no lead.
    if member.id == tx.user_id {
      fail error.conflict("you can't change your own role", code: "own_role")
    }

    members.set_role(edit tx, member.id, new.role.level, members.allowed_by_app(), database)
    http.json_of(200, MemberView { name: member.name, role: new.role })
  })
}
