// What may be the name of a job, or the id of a run.

const name_bytes =
  ascii_set_where(c => c is 'a'..='z' | 'A'..='Z' | '0'..='9' | '-' | '_' | '.' | ':')

pub type Name = Text
  where 1 <= it.size <= 100 and it.bytes.all(byte => name_bytes.has(byte)),
    "must be 1 to 100 letters, digits, dots, colons, dashes or underscores"
