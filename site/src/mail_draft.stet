// A link that opens the liaison's own mail program with a request written out. The app never
// writes to an operator itself.
import ../../share/words
import ../../src/tracking { WaitingRequest }

pub view MailDraftLink(request: WaitingRequest) {
  if request.operator.email is some(email) {
    address = "{email}"
    subject = "Could you move {request.item.plan.title} to {words.day_with_year(request.move.to)}?"
    <a
      class="button ghost"
      aria-label="Draft an email about {request.item.plan.title}"
      href="mailto:{address}?subject={subject}&body={body(request)}"
    >
      "Draft email"
    </a>
  }
}

fn body(request: WaitingRequest) -> Text {
  contact = request.operator.contact
  (from, to) = (words.full_day(request.move.from), words.full_day(request.move.to))
  paragraphs = [
    "Dear {if contact.is_blank() { request.operator.name } else { contact }},",
    "We're trying to keep underwater noise down in {request.item.area} on {from}. Could you move “{request.item.plan.title}” to {to}?",
    "We're holding room for it on that day until we hear from you.",
  ]

  paragraphs.join("\r\n\r\n")
}
