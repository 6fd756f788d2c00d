// Accounts and their roles. People sign themselves up, so that nobody else knows their password,
// and can do nothing until headquarters gives them a role or names them in a contract. No account
// is ever deleted, since the record says who did what.
import error
import json { Json }
import server/account { Password }
import server/http { Anyone, NoLimit, Request, Response, SignedIn, Staff }
import server/members { Member }
import server/verbs { Verbs }
import ./access { Role }
import ./replies { Listing, Paging }
import ./state { database }

pub fn add_routes(edit router: http.Router<Text>) {
  router.write("POST /logout", log_out)
  router.read("GET /me", show_me)
  router.read("GET /people", list_people)
  router.write("PUT /people/:id/role", set_role)

  // These hash a password, so they get a longer time limit.
  router.with(members.slow, group => {
    group.write("POST /join", join)
    group.write("POST /login", log_in)
    group.write("PUT /me/password", set_password)
  })
}

// server/members limits the rate of these two itself.
fn join(_: Anyone<NoLimit>, request: Request) -> Response {
  members.sign_up_by_name(request, database)
}

fn log_in(_: Anyone<NoLimit>, request: Request) -> Response {
  members.log_in_by_name(request, database)
}

fn log_out(caller: SignedIn<Text>, request: Request) -> Response {
  members.log_out(request, caller, database)
}

data Passwords is Json { old_password: Password, new_password: Password }

fn set_password(caller: SignedIn<Text>, request: Request, sent: Passwords) -> Response {
  members.new_password(
    request,
    caller,
    sent.old_password,
    sent.new_password,
    database,
    (_, member) => { member.to_response() },
  )
}

data Person is Json { id: Text, name: Text, role: Role }

fn person_of(member: Member) -> Person {
  Person { id: member.id, name: member.name, role: Role.of_rank(member.role) }
}

fn show_me(caller: SignedIn<Text>) -> Person {
  person_of(error.found(database.members().get(caller.id)))
}

fn list_people(caller: Staff<Text>, paging: Paging) -> Listing<Person> {
  access.staff_for(database.state(), caller).permit(:appoint)
  page = database.members().list(paging.from, paging.limit)
  Listing { items: page.items.map(person_of), next: page.next }
}

data NewRole is Json { role: Role }

// Headquarters can only change the role of someone whom they outrank, and to no higher than their
// own.
fn set_role(caller: Staff<Text>, request: Request, id: Str, new: NewRole) -> Response {
  database.write(request, caller, (state, tx) => {
    writer = access.writer_for(state, tx)
    writer.permit(:appoint)
    permission = if writer.administers(id) {
      members.allowed_by_app()
    } else {
      members.as_staff(caller)
    }

    members.set_role(edit tx, id, new.role.rank, permission, database)
    tx.withhold_stored_responses(id)
    http.json_of(200, person_of(error.found(tx.members.get(id))))
  })
}
