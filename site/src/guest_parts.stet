// How a guest is shown, to themselves and to those they've met.
import avatar { Avatar }
import icons { Icon }
import ../../src/rows { Choice, Contact, ShownTag }

pub view Tag(tag: ShownTag) {
  <div class="tag">
    <Avatar name={tag.name} class="portrait"/>
    <div>
      <h3>{tag.name}</h3>
      if not tag.about.is_blank() { <p class="muted">{tag.about}</p> }
    </div>
  </div>
}

pub view ContactLines(contact: Contact, if_blank: Str) {
  if contact.email is none and contact.phone.is_blank() and contact.other.is_blank() {
    <p class="muted">{if_blank}</p>
    return
  }
  <ul class="contact">
    if contact.email is some(address) {
      <li>
        <Icon name={icons.mail}/>
        <a href="mailto:{address}">"{address}"</a>
      </li>
    }
    if not contact.phone.is_blank() {
      <li>
        <Icon name={icons.phone}/>
        if Href.tel(contact.phone) is some(link) {
          <a href={link}>{contact.phone}</a>
        } else {
          {contact.phone}
        }
      </li>
    }
    if not contact.other.is_blank() {
      <li><Icon name={icons.message_circle}/>{contact.other}</li>
    }
  </ul>
}

pub view ChoiceIcon(choice: Choice) {
  match choice {
    :romance => <Icon name={icons.heart}/>
    :friendship => <Icon name={icons.coffee}/>
    :both => <Icon name={icons.sparkles}/>
    :neither => <Icon name={icons.minus}/>
  }
}
