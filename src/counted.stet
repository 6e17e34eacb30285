// The answers that count for one contract, and the findings that they add up to.
import ./finding { Finding, Source }
import ./reading { Answer, Reading }

// They all cover the same documents. `checks` has the seniors' answers, oldest first, and `checked`
// has the reviewers' answers that those checked. `unchecked` has the accepted answers, if no senior
// checked them.
pub data Counted {
  checks: List<Reading>,
  checked: List<Reading>,
  unchecked: Reading?,
  is_outdated: Bool,
} where checks.size == checked.size

pub fn Counted.findings(self) -> List<Finding> {
  claim every finding: Finding { result.has(finding) == @lists(finding) }

  // Whoever found a clause, and whoever missed it, its question is listed.
  claim every question: Text {
    result.any(finding => finding.question == question) == @has_found(question)
  }

  var findings = @findings_of(latest_finds(@checks), :senior)
  if @unchecked is some(review) { findings += @findings_of(review.answers, :reviewer) }
  overruled = latest_finds(@checked).filter(answer => not @is_upheld(answer.question))
  findings + @findings_of(overruled, :reviewer)
}

pub spec fn Counted.lists(self, finding: Finding) -> Bool {
  (question, note) = (finding.question, finding.note)
  finding.is_outdated == @is_outdated
    and finding.is_disputed == (any check in @checks { check.says(question, found: false) })
    and match finding.by {
      :senior => is_latest_find(@checks, question, note)
      :reviewer => (@unchecked is some(review) and reports(review.answers, question, note))
        or (is_latest_find(@checked, question, note) and not @is_upheld(question))
      :partner => false
    }
}

pub spec fn Counted.has_found(self, question: Str) -> Bool {
  (any check in @checks { check.says(question, found: true) })
    or (any review in @checked { review.says(question, found: true) })
    or (@unchecked is some(accepted) and accepted.says(question, found: true))
}

// Each different note with which the clause was found, unless one of `findings` has it for that
// question. They're in the order of the checks, with a reviewer's before their senior's.
pub fn Counted.other_notes(self, question: Str, findings: [Finding]) -> List<Text> {
  claim every note: Text {
    result.has(note)
      == (@has_noted(question, note)
        and not any finding in findings { finding.question == question and finding.note == note })
  }

  var notes = List<Text>()
  for at, check in @checks {
    invariant every note: Text {
      notes.has(note) == any done in 0..at {
        reports(@checked[done].answers, question, note)
          or reports(@checks[done].answers, question, note)
      }
    }

    add_note(edit notes, @checked[at], question)
    add_note(edit notes, check, question)
  }

  if @unchecked is some(review) { add_note(edit notes, review, question) }
  notes.retain(note => not findings.any(it => it.question == question and it.note == note))
  notes
}

fn add_note(edit notes: List<Text>, reading: Reading, question: Str) {
  claim every note: Text {
    notes.has(note) == ((old notes).has(note) or reports(reading.answers, question, note))
  }

  for answer in reading.answers {
    if answer.found and answer.question == question { notes.push_unique(answer.note) }
  }
}

pub spec fn Counted.has_noted(self, question: Str, note: Str) -> Bool {
  (any check in @checks { reports(check.answers, question, note) })
    or (any review in @checked { reports(review.answers, question, note) })
    or (@unchecked is some(accepted) and reports(accepted.answers, question, note))
}

// A senior found the clause, or it's in accepted answers that no senior checked.
fn Counted.is_upheld(self, question: Str) -> Bool {
  claim result
    == ((any check in @checks { check.says(question, found: true) })
      or (@unchecked is some(review) and review.says(question, found: true)))

  @checks.any(check => check.says(question, found: true))
    or @unchecked?.says(question, found: true) == true
}

fn Counted.findings_of(self, answers: [Answer], by: Source) -> List<Finding> {
  claim every finding: Finding {
    result.has(finding)
      == (reports(answers, finding.question, finding.note)
        and (finding.by == by and finding.is_outdated == @is_outdated)
        and finding.is_disputed
          == any check in @checks { check.says(finding.question, found: false) })
  }

  answers.filter(answer => answer.found).map(answer => Finding {
    question: answer.question,
    note: answer.note,
    by,
    is_outdated: @is_outdated,
    is_disputed: @checks.any(check => check.says(answer.question, found: false)),
  })
}

// For each clause that was found, the answer in the last of the readings to find it.
fn latest_finds(readings: [Reading]) -> List<Answer> {
  claim every question: Text, note: Text {
    reports(result, question, note) == is_latest_find(readings, question, note)
  }

  claim every question: Text {
    result.any(answer => answer.found and answer.question == question)
      == any reading in readings { reading.says(question, found: true) }
  }

  var finds = List<Answer>()
  for at, reading in reverse readings {
    later = readings[at + 1..]
    finds += reading.answers.filter(answer => {
      answer.found and not later.any(next => next.says(answer.question, found: true))
    })
  }

  finds
}

spec fn is_latest_find(readings: [Reading], question: Str, note: Str) -> Bool {
  any at in 0..readings.size {
    reports(readings[at].answers, question, note)
      and every later in at + 1..readings.size { not readings[later].says(question, found: true) }
  }
}

pub spec fn reports(answers: [Answer], question: Str, note: Str) -> Bool {
  any answer in answers {
    answer.found and answer.question == question and answer.note == note
  }
}
