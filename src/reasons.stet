// Every reason for which a call to a server can fail. Patients read them, so none may advise a
// programmer or repeat a server's own words.
import error
import system
import web

// Returns why a call didn't end in a whole response with the status 200. `subject` names the value
// that was put in its address.
pub fn for_call(sent: web.SendResult, subject: Str) -> error.Error {
  if wrong_status(sent) is some(status) {
    return error.other("the server responded with {status}, and not 200")
  }

  // For these, the library would name its settings or advise a programmer.
  error.other(match sent {
    :invalid(_) => "the {subject} can't be put in an address"
    :too_large(_, _) => "the reply was too large"
    :truncated(_, :timed_out | :stalled | :out_of_time) =>
      "the reply didn't finish arriving in time"
    :truncated(_, :unmarked_end) => "the reply may have been cut short"
    :not_sent(:timed_out) => "it wasn't sent, because no connection was made in time"
    :not_sent(:peer_closed) => "it wasn't sent, because the server closed the connection"
    :not_sent(:tls_unavailable | :proxy_refused(_) | :no_turn(_) | :not_granted)
      | :lost(:redirect_not_sent(_)) => "it couldn't be sent"
    :not_sent(cause) => "it wasn't sent, because {cause.reason()}"
    else => return library_reason(sent)
  })
}

// Returns the status if that's the reason. One that isn't 2xx is, whatever became of its body.
fn wrong_status(sent: web.SendResult) -> u16? {
  status = try sent.status()
  if sent is :response(_) or status is not 200..=299 { status } else { none }
}

fn library_reason(sent: web.SendResult) -> error.Error {
  _ = (copy sent).require_success(web.Request {}) catch e { return e }
  panic("the library refuses a GET that has no whole response")
}

// The library's messages advise a programmer, so this only says where the fault is, if `place`
// isn't empty.
pub fn for_body(place: Str) -> error.Error {
  if place == "" { return error.other("the response isn't the expected JSON") }
  error.other("the response isn't the expected JSON, at {system.unquoted_line(place)}")
}

pub fn for_stray_opening() -> error.Error {
  error.other("the server listed an opening of another type or week")
}

pub fn for_another_id() -> error.Error { error.other("the server answered about another opening") }
