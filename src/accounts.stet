// Lawyers' accounts. Nobody signs up by themselves.
import error
import json { Json }
import server/account
import server/http { Anyone, Created, NoLimit, Reply, Request, Response, SignedIn, Staff }
import server/members
import server/verbs { Verbs }
import ./paging { Page, Wanted }
import ./state { database }

// Ranks in the firm, above an ordinary lawyer's 0. A partner may open matters, and an admin, who
// has `admin_rank` or more, also manages the accounts of lower rank. No rank lets anyone into a
// matter.
pub const partner_rank = 1
pub const admin_rank = 2

pub type FirmPartner = verbs.HasRole<Text, partner_rank>

// Adds the admin that the settings name, unless that name has been used.
pub fn add_admin() {
  rank = rank_for_new_admin(database.members().list().items)
  members.add_admin_from_env("ADMIN_NAME", "ADMIN_PASSWORD", database, role: rank)
}

fn rank_for_new_admin(firm: [members.Member]) -> Int {
  claim result >= admin_rank and every member in firm { member.role < result }

  highest = firm.map(member => member.role).max() else return admin_rank
  max(highest + 1, admin_rank)
}

pub fn add_routes(edit router: http.Router<Text>) {
  router.write("POST /logout", log_out)
  router.read("GET /lawyers", list)

  // These hash a password, so they get a longer time limit.
  router.with(members.slow, group => {
    group.write("POST /login", log_in)
    group.write("POST /password", change_password)
    group.with(http.Options { sensitive: true }, admin => {
      admin.write("POST /lawyers", add)
      admin.write("PATCH /lawyers/:id", change)
    })
  })
}

// server/members limits guessing itself.
fn log_in(_: Anyone<NoLimit>, request: Request) -> Response {
  members.log_in_by_name(request, database)
}

fn log_out(caller: SignedIn<Text>, request: Request) -> Response {
  members.log_out(request, caller, database)
}

data NewPassword is Json { old_password: account.Password, new_password: account.Password }

fn change_password(caller: SignedIn<Text>, request: Request, form: NewPassword) -> Response {
  members.new_password(
    request,
    caller,
    form.old_password,
    form.new_password,
    database,
    (_, member) => { member.to_response() },
  )
}

data LawyerView is Json { id: Text, name: Text, is_partner: Bool, is_disabled: Bool }

fn view_of(member: members.Member) -> LawyerView {
  LawyerView {
    id: member.id,
    name: member.name,
    is_partner: member.role >= partner_rank,
    is_disabled: member.disabled,
  }
}

fn list(_: FirmPartner, wanted: Wanted) -> Page<LawyerView> {
  page = database.members().list(wanted.from, wanted.limit)
  Page { items: page.items.map(view_of), next: page.next }
}

data NewLawyer is Json { name: Text, password: Text, is_partner: Bool = false }

fn add(admin: Staff<Text>, request: Request, new: NewLawyer) -> Response {
  password = members.hash_password(new.password, database)
  database.write(request, admin, (_, tx) => {
    id = members.add_account(edit tx, new.name, password, database).id
    if new.is_partner {
      members.set_role(edit tx, id, partner_rank, members.as_staff(admin), database)
    }

    Created(view_of(error.found(tx.members.get(id)))).respond()
  })
}

data Changes is Json { password: Text?, is_partner: Bool?, is_disabled: Bool? }

// Accounts are disabled and never removed, so that past work keeps its author's name.
fn change(admin: Staff<Text>, request: Request, id: Str, changes: Changes) -> Response {
  password = if changes.password is some(text) {
    some(members.hash_password(text, database))
  } else {
    none
  }

  database.write(request, admin, (_, tx) => {
    permission = members.as_staff(admin)
    if password is some(hash) {
      members.set_password(edit tx, id, hash, permission, database)
    }

    if changes.is_partner is some(is_partner) {
      members.set_role(edit tx, id, if is_partner { partner_rank } else { 0 }, permission, database)
    }

    match changes.is_disabled {
      some(true) => members.disable(edit tx, id, permission, database)
      some(false) => members.enable(edit tx, id, permission, database)
      none => {}
    }

    http.json_of(200, view_of(error.found(tx.members.get(id))))
  })
}
