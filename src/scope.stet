// Which alerts a list is about, and so which its mark acknowledges.
import ./state { Name }

// The default is the whole list.
pub data Scope { job: Name? = none }

pub fn Scope.has_job(self, job: Str) -> Bool { @job is none or @job == job }
