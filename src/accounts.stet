// The routes for accounts. Nobody signs up: the admin gives each person an account and a role.
import error
import json { Json }
import server/http { Anyone, NoLimit, Request, Response, SignedIn, Staff }
import server/members
import server/saved_state { Tx }
import server/verbs { Verbs }
import ./access { Role }
import ./paging { Page, Paging }
import ./state { database }

pub fn add_routes(edit router: http.Router<Text>) {
  router.write("POST /logout", log_out)
  router.read("GET /people", list)
  router.write("DELETE /people/:name", shut_out)

  // These hash a password, so they get a longer time limit.
  router.with(members.slow, group => {
    group.write("POST /login", log_in)
    group.write("PUT /people/:name", set_person)
  })
}

// server/members limits logins itself.
fn log_in(_: Anyone<NoLimit>, request: Request) -> Response {
  members.log_in_by_name(request, database)
}

fn log_out(caller: SignedIn<Text>, request: Request) -> Response {
  members.log_out(request, caller, database)
}

data PersonView is Json { name: Text, role: Role, is_disabled: Bool }

fn PersonView.new(member: members.Member) -> PersonView {
  role = Role.all.first_where(it => it.number == member.role)
    else panic("an account has one of our roles")
  PersonView { name: member.name, role, is_disabled: member.disabled }
}

fn list(_: Staff<Text>, wanted: Paging) -> Page<PersonView> {
  page = database.members().list(wanted.from, wanted.limit)
  Page { items: page.items.map(member => PersonView(member)), next: page.next }
}

// An admin manages every account but their own, so anyone's access can be ended and one admin is
// always left. `members.as_staff` won't do, since it doesn't cover other admins.
fn permission_over(tx: Tx, id: Str) -> members.Permission {
  access.permit(tx, :manage_accounts)
  if id == tx.user_id {
    fail error.forbidden("Another admin has to change your account.", code: "own_account")
  }

  members.allowed_by_app()
}

data Person is Json { password: Text, role: Role }

// Adds an account, or gives an existing one this password and role and lets it back in.
fn set_person(admin: Staff<Text>, request: Request, name: Str, person: Person) -> Response {
  password = members.hash_password(person.password, database)
  database.write(request, admin, (_, tx) => {
    id = if tx.members.by_name(name) is some(member) {
      permission = permission_over(tx, member.id)
      members.set_password(edit tx, member.id, password, permission, database)
      members.enable(edit tx, member.id, permission, database)
      copy member.id
    } else {
      added = members.add_account(edit tx, name, password, database)

      // `by_name` wouldn't find an email address that isn't confirmed.
      if added.unconfirmed {
        members.confirm_address(edit tx, added.id, name, permission_over(tx, added.id), database)
      }

      copy added.id
    }

    members.set_role(edit tx, id, person.role.number, permission_over(tx, id), database)
    http.empty(204)
  })
}

// The account is disabled and not removed, since units' records name the people who built them.
fn shut_out(admin: Staff<Text>, request: Request, name: Str) -> Response {
  database.write(request, admin, (_, tx) => {
    member = error.found(tx.members.by_name(name))
    members.disable(edit tx, member.id, permission_over(tx, member.id), database)
    http.empty(204)
  })
}
