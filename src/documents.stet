// The routes for filing and reading contracts and their amendments.
import error
import json { Json }
import server/http { Created, Reply, Request, Response, SignedIn }
import server/verbs { Verbs }
import ./access
import ./contract { Contract, Withdrawal, max_amendments }
import ./names { Reference, Title }
import ./paging { Page, Wanted }
import ./state { Document, DocumentText, database }

pub fn add_routes(edit router: http.Router<Text>) {
  // JSON's escapes can make a text of 4 MB six times as long.
  router.with(http.Options { max_body: 24_100_000, cpu: 2s }, group => {
    group.write("POST /matters/:matter/documents", file)
  })

  router.read("GET /matters/:matter/documents/:reference", show)
  router.read("GET /matters/:matter/contracts", list_contracts)
}

data NewDocument is Json {
  reference: Reference,
  title: Title,
  text: DocumentText,
  amends: Reference?,
}

data Filed is Json { reference: Text, contract: Text }

fn file(caller: SignedIn<Text>, request: Request, matter: Str, new: NewDocument) -> Response {
  database.write(request, caller, (state, tx) => {
    seat = access.seat_for(state, matter, tx.user_id, :manage)
    key = seat.key(new.reference)
    if state.documents.has(key) or state.contracts.has(key) {
      fail error.conflict("that reference is in use", code: "taken")
    }

    var root: Text = new.reference
    if new.amends is some(amended) {
      // An amendment to an amendment belongs to the same contract.
      found = state.documents.read(seat.key(amended), document => copy document.contract)
      root = error.check_field("amends", found, "names no document in this matter")
      var contract = state.contract(seat.key(root))
      if contract.place is :withdrawn(_) {
        fail error.conflict("that contract was withdrawn", code: "withdrawn")
      }

      if contract.amendments.size >= max_amendments {
        fail error.conflict("that contract has too many amendments", code: "too_many_amendments")
      }

      contract.amend(new.reference)
      state.contracts.put(seat.key(root), contract)
    } else {
      state.contracts.insert(key, Contract(new.title))
    }

    state.documents.insert(key, Document { contract: root, title: new.title, text: new.text })
    Created(Filed { reference: new.reference, contract: root }).respond()
  })
}

data DocumentView is Json {
  reference: Text,
  contract: Text,
  title: Text,
  text: Text,
  withdrawal: Withdrawal?,
}

fn show(caller: SignedIn<Text>, request: Request, matter: Str, reference: Str) -> DocumentView {
  database.read(request, state => {
    seat = access.seat_for(state, matter, caller.id, :see_matter)
    document = error.found(state.documents.get(seat.key(reference)))
    DocumentView {
      reference,
      contract: document.contract,
      title: document.title,
      text: document.text,
      withdrawal: state.contract(seat.key(document.contract)).withdrawal(),
    }
  })
}

data ContractView is Json { reference: Text, title: Text, amendments: List<Text> }

fn list_contracts(
  caller: SignedIn<Text>,
  request: Request,
  matter: Str,
  wanted: Wanted,
) -> Page<ContractView> {
  database.read(request, state => {
    seat = access.seat_for(state, matter, caller.id, :see_matter)
    rows = state.contracts.all().under(seat.matter)
    page = rows.page<ContractView>(wanted.from, wanted.limit, ((_, reference), contract) => {
      if contract.place is :withdrawn(_) { return none }
      ContractView { reference, title: contract.title, amendments: contract.amendments }
    })

    Page { items: page.items, next: page.next }
  })
}
