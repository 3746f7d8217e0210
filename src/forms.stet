// What the forms for a run and for a sweep share: how they're refused.
import error
import markup
import server/http { Response }
import ./layout

// What's wrong with something that a member typed.
pub data Mistake { message: Text }

// Returns the response of `act`, which reads a form and does what it asks. If that's refused, the
// form is shown again with the reason, so that what the member typed isn't lost. A failure of the
// server's own is passed on.
pub fn act_or_ask_again(
  title: Str,
  as_typed: fn() -> Html,
  act: fn() -> Response fails Mistake | error.Error,
) -> Response {
  act() catch e {
    (status, problem) = match e {
      Mistake(mistake) => (u16(400), mistake.message)
      error.Error(refusal) if refusal.status < 500 => (refusal.status, refusal.public_message())
      error.Error(failure) => fail failure
    }

    layout.member_page(title, "<p class='problem'>{problem}</p>{as_typed()}", status)
  }
}
