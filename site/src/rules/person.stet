// One person in the directory, and the fields that an import can change.
import json { Json }
import unicode
import ./ids { number_in, plain_id }
import ./mention { Mention }

pub table Field | label: Str    | noun: Str {
  id            | "Employee ID" | "employee ID"
  name          | "Name"        | "name"
  email         | "Email"       | "email"
  title         | "Job title"   | "job title"
  department    | "Department"  | "department"
  location      | "Location"    | "location"
  start_date    | "Start date"  | "start date"
  manager       | "Manager"     | "manager"
}

// The fields that no two people share, so that a row can be matched by either.
pub table Key | field: Field {
  id          | :id
  email       | :email
}

pub Key is Json

pub fn Key.other(self) -> Key {
  if self == :id { :email } else { :id }
}

// What's left of an ID or an email without all that a sheet is free to write differently.
pub fn Key.plain(self, text: Str) -> Text {
  if self == :id { plain_id(text) } else { text.lower_ascii() }
}

// A person's position in the directory. No row changes it, but it does when people before them
// leave.
pub type Place = Size

// A text is empty if the person has no such value.
pub data Person {
  id: Text = "",
  name: Text = "",
  email: Text = "",
  title: Text = "",
  department: Text = "",
  location: Text = "",
  start_date: Text = "",
  manager: Place? = none,
  // The IDs, names and emails that they used to have, by which a sheet may still refer to them.
  formerly: List<Text> = [],
}

pub Person is Json

// A tag is an ID or an email in the form that no two people share, so that e-7 matches E-7. It
// keeps its zeros, since an old save may have lookalikes: people whose IDs differ only in those.
pub fn Person.tag(self, key: Key) -> Text {
  match key {
    :id => @id.lower_ascii()
    :email => @email.lower_ascii()
  }
}

// The texts by which a manager cell can refer to this person.
pub fn Person.handles(self) -> List<Text> { [@id, @email, @name].filter(handle => handle != "") }

// Whether they have, or once had, what a cell mentions.
pub fn Person.answers_to(self, mention: Mention) -> Bool {
  claim result == @is_known_as(mention)

  mention.is_number_of(@id)
    or @handles().any(it => known_name_key(it) == mention.handle)
    or @formerly.any(it => known_name_key(it) == mention.handle or mention.is_number_of(it))
}

pub spec fn Person.goes_by(self, mention: Mention) -> Bool {
  has_handle(@handles(), mention.handle) or mention.is_number_of(@id)
}

pub spec fn Person.is_known_as(self, mention: Mention) -> Bool {
  @goes_by(mention)
    or has_handle(@formerly, mention.handle)
    or any it in @formerly { mention.is_number_of(it) }
}

pub spec fn Person.remembers(self, earlier: Person) -> Bool {
  earlier.formerly.all(it => @formerly.has(it))
    and earlier.handles().all(it => @handles().has(it) or @formerly.has(it))
    and (number_in(earlier.id) is none or @id == earlier.id or @formerly.has(earlier.id))
}

pub spec fn has_handle(handles: [Text], handle: Str) -> Bool {
  opaque

  any it in handles { known_name_key(it) == handle }
}

// The result is optional so that proofs needn't show that `name_key` returns.
pub fn known_name_key(text: Str) -> Text? { unicode.name_key(text) }

// Adds to `formerly` each handle that `earlier` had, and this version of the person has lost.
pub fn Person.remember(edit self, earlier: Person) {
  claim self == Person { ..old self, formerly: @formerly }
  claim if old self == earlier { self == earlier }
  claim if old @formerly == earlier.formerly { @remembers(earlier) }

  for handle in earlier.handles() {
    if not @handles().has(handle) and not @formerly.has(handle) { @formerly.push(handle) }
  }

  // A name that's written just like their old ID wouldn't be found without its zeros.
  if number_in(earlier.id) is not none and @id != earlier.id and not @formerly.has(earlier.id) {
    @formerly.push(earlier.id)
  }
}

// The handle that's least likely to mean anyone else.
pub fn Person.surest_handle(self) -> Text { @handles().first() else "" }

// The same during an import, in which only the matching key can't change hands.
pub fn Person.surest_handle_by(self, key: Key) -> Text {
  if key == :email and @email != "" { @email } else { @surest_handle() }
}
