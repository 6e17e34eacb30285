// The routes for matters.
import error
import json { Json }
import server/http { Created, Reply, Request, Response, SignedIn }
import server/verbs { Verbs }
import ./access
import ./accounts { FirmPartner }
import ./checklist { Checklist, Question }
import ./names { Title }
import ./paging { Page, Wanted }
import ./state { Matter, Role, database }

pub fn add_routes(edit router: http.Router<Text>) {
  router.write("POST /matters", open)
  router.read("GET /matters", list)
  router.read("GET /matters/:matter", show)
}

data NewMatter is Json { name: Title, checklist: Checklist }
data MatterView is Json { id: Text, name: Text, checklist: List<Question> }

fn open(partner: FirmPartner, request: Request, new: NewMatter) -> Response {
  ids = Set.of(new.checklist.map(question => question.id))
  error.check(ids.size == new.checklist.size, "two questions have the same id")

  database.write(request, partner.caller, (state, tx) => {
    id = tx.new_id()
    state.matters.insert(id, Matter { name: new.name, checklist: new.checklist })
    state.seats.insert((id, tx.user_id), :partner)
    Created(MatterView { id, name: new.name, checklist: new.checklist }).respond()
  })
}

data Membership is Json { id: Text, name: Text, role: Role }

fn list(caller: SignedIn<Text>, request: Request, wanted: Wanted) -> Page<Membership> {
  database.read(request, state => {
    seats = state.seats.all_with_key(it => it.lawyer, caller.id)
    page = seats.page(wanted.from, wanted.limit, ((id, _), role) => {
      some(Membership { id, name: state.matter(id).name, role })
    })

    Page { items: page.items, next: page.next }
  })
}

fn show(caller: SignedIn<Text>, request: Request, matter: Str) -> MatterView {
  database.read(request, state => {
    seat = access.seat_for(state, matter, caller.id, :see_matter)
    found = state.matter(seat.matter)
    MatterView { id: seat.matter, name: found.name, checklist: found.checklist }
  })
}
