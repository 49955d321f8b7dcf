// Which alerts a list is about, and so which its mark acknowledges.
import ./names { Name }

// Alerts are listed in this order.
pub type Kind = failed | stuck | missed | overlap | doubled

pub type Kinds = Set<Kind> where not it.is_empty()

pub const all_kinds: Kinds = Set.of(Kind.all)

// Reads one or more kinds, with commas between them.
pub fn parse_kinds(text: Str) -> Kinds? {
  var kinds = Set<Kind>()
  for name in text.split(',') { kinds.add(try Kind.from_name(name)) }
  Kinds.of(kinds)
}

// The defaults are the whole list.
pub data Scope { job: Name? = none, kinds: Kinds = all_kinds }

// So a list that isn't narrowed leaves no kind out.
claim every kind: Kind { all_kinds.has(kind) }

pub fn Scope.has_job(self, job: Str) -> Bool { @job is none or @job == job }
