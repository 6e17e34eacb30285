// The questions that are asked of every contract in a matter.
import json { Json }
import ./names { Reference, Title }

// Asks whether a contract has one kind of troublesome clause.
pub data Question is Json { id: Reference, text: Title }

pub type Checklist = List<Question> where 1 <= it.size <= 100, "must have 1 to 100 questions"
