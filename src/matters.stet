// The routes for matters.
import error
import json { Json }
import server/http { Created, Reply, Request, Response }
import server/verbs { Verbs }
import ./accounts { FirmPartner }
import ./state { Checklist, Matter, Question, Title, database }

pub fn add_routes(edit router: http.Router<Text>) { router.write("POST /matters", open) }

data NewMatter is Json { name: Title, checklist: Checklist }
data MatterView is Json { id: Text, name: Text, checklist: List<Question> }

fn open(partner: FirmPartner, request: Request, new: NewMatter) -> Response {
  ids = Set.of(new.checklist.map(question => question.id))
  error.check(ids.size == new.checklist.size, "two questions have the same id")

  database.write(request, partner.caller, (state, tx) => {
    id = tx.new_id()
    state.matters.insert(id, Matter { name: new.name, checklist: new.checklist })
    Created(MatterView { id, name: new.name, checklist: new.checklist }).respond()
  })
}
