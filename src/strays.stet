// Refuses what a call that changes something would otherwise ignore. The server library skips any
// parameter or body that a handler doesn't read.
import error
import url
import server/http { Body, Request }

// For a call that reads these parameters, and no body.
pub fn refuse_strays(request: Request, body: Body, taken: [Str]) {
  refuse_stray_params(request, taken)
  if not body.bytes.is_empty() {
    fail error.bad_request("This call takes no body. Parameters go in the address.")
  }
}

pub fn refuse_stray_params(request: Request, taken: [Str]) {
  (_, query) = request.target().cut('?')
  for param in url.parse_query(query else "") {
    if not taken.has(param.name) {
      fail error.with_field(error.bad_request("This call doesn't take that parameter."), param.name)
    }
  }
}
