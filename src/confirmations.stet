// The entries that keep a confirmed clause in the findings, once the answers that count miss it.
import ./contract { Contract }
import ./finding { Finding }
import ./state { RulingKey, State }

// An entry for each of the contract's questions that was ever confirmed, in the order of their ids.
pub fn entries_for(state: State, key: (Text, Text), contract: Contract) -> List<Finding> {
  claim every finding: Finding {
    result.has(finding) == is_entry(state, key, contract, finding)
  }

  claim every question: Text {
    result.any(finding => finding.question == question) == is_kept(state, key, contract, question)
  }

  // An earlier version let a contract be withdrawn after its confirmed clause had gone.
  if contract.place is :withdrawn(_) { return [] }

  latest_positions(state, key).map((question, position) => {
    ruling = state.rulings.get((key.0, key.1, question, position)) else panic("it was just read")
    Finding {
      question,
      note: ruling.reason,
      by: :partner,
      is_outdated: ruling.amendments < contract.amendments.size,
      is_disputed: true,
    }
  })
}

// For each question, where its latest confirmation is in its history of rulings.
fn latest_positions(state: State, key: (Text, Text)) -> Map<Text, Int> {
  claim every question, position in result { confirms(state, (key.0, key.1, question, position)) }
  claim every at: RulingKey {
    if at.0 == key.0 and at.1 == key.1 and confirms(state, at) {
      result.get(at.2) is some(position) and position >= at.3
    }
  }

  var latest = Map<Text, Int>()
  keys = state.rulings.keys_in(:under(key))
  for done, next in keys {
    invariant every question, position in latest {
      confirms(state, (key.0, key.1, question, position))
    }

    invariant every at in keys[..done] {
      if confirms(state, at) { latest.get(at.2) is some(position) and position >= at.3 }
    }

    if state.rulings.read(next, ruling => ruling.decision) is some(:confirmed) {
      (_, _, question, position) = next
      latest[question] = max(latest.get(question) else position, position)
    }
  }

  latest
}

// A partner has confirmed the clause, and its contract isn't withdrawn.
pub spec fn is_kept(state: State, key: (Text, Text), contract: Contract, question: Str) -> Bool {
  contract.place is not :withdrawn(_) and any at: RulingKey {
    at.0 == key.0 and at.1 == key.1 and at.2 == question and confirms(state, at)
  }
}

pub spec fn is_entry(
  state: State,
  key: (Text, Text),
  contract: Contract,
  finding: Finding,
) -> Bool {
  contract.place is not :withdrawn(_)
    and (finding.by is :partner and finding.is_disputed)
    and any at: RulingKey {
      (at.0 == key.0 and at.1 == key.1 and at.2 == finding.question)
        and is_latest_confirmation(state, at)
        and state.rulings.row(at) is some(ruling)
        and finding.note == ruling.reason
        and finding.is_outdated == (ruling.amendments < contract.amendments.size)
    }
}

spec fn is_latest_confirmation(state: State, at: RulingKey) -> Bool {
  confirms(state, at) and every other: RulingKey {
    if other.0 == at.0 and other.1 == at.1 and other.2 == at.2 and confirms(state, other) {
      other.3 <= at.3
    }
  }
}

spec fn confirms(state: State, at: RulingKey) -> Bool {
  state.rulings.row(at)?.decision is some(:confirmed)
}
