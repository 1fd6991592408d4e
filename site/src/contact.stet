// How to reach an operator.
import icons { Icon }
import ../../src/operators { OperatorDetails }

pub view ContactCard(operator: OperatorDetails) {
  <div class="contact-card">
    <ContactLine operator={operator}/>
    if not operator.notes.is_blank() { <p class="note muted">{operator.notes}</p> }
  </div>
}

pub view ContactLine(operator: OperatorDetails) {
  <p class="contact">
    if not operator.contact.is_blank() { <span><Icon name={icons.user}/>{operator.contact}</span> }
    if not operator.phone.is_blank() {
      <span><Icon name={icons.phone}/><PhoneLink number={operator.phone}/></span>
    }
    if operator.email is some(address) {
      <span><Icon name={icons.mail}/><MailLink address="{address}"/></span>
    }
    if operator.phone.is_blank() and operator.email is none {
      <span class="warning">"No phone or email yet"</span>
    }
  </p>
}

// A number that can't be dialed as it stands, such as one with an extension, is shown as text.
pub view PhoneLink(number: Str) {
  if Href.tel(number) is some(link) { <a href={link}>{number}</a> } else { {number} }
}

pub view MailLink(address: Str) {
  if not address.is_blank() { <a href="mailto:{address}">{address}</a> }
}
