// A member's name, with what only stewards are told. For anyone else, `owners` is empty.
import ../../src/owners { Owner }

pub fn is_disabled(owners: [Owner], id: Str) -> Bool {
  owners.any(owner => owner.id == id and owner.is_disabled)
}

// This is none unless it's needed to tell two members apart.
pub fn email_of(owners: [Owner], id: Str) -> Text? {
  try owners.first_where(owner => owner.id == id)?.email
}

// For use in a sentence.
pub fn with_email(name: Str, email: Text?) -> Text {
  if email is some(address) { "{name} ({address})" } else { name }
}

// `children` are any other badges.
pub view OwnerName(owners: [Owner], id: Str, name: Str, children: view() = view() {}) {
  // The look pulls a badge to the left if it's the first element in its cell.
  <span>{name}</span>
  if is_disabled(owners, id) { " " <span class="badge danger">"Disabled"</span> }
  children()
  if email_of(owners, id) is some(email) { <small class="aside">{email}</small> }
}
