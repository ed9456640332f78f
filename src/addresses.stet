// The sender's and the geologist's mail addresses.
import smtp

pub type Email = Text
  where smtp.Address.parse(it) is not none, "must be an address such as ann@example.com"

pub fn mailbox(email: Email) -> smtp.Mailbox {
  smtp.Mailbox { name: "", address: smtp.Address.parse(email) else panic("an Email is an address") }
}

pub spec fn is_mailbox_of(mailbox: smtp.Mailbox, email: Email) -> Bool {
  mailbox.address.as_str() == email
}
