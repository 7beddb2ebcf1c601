// One person in the directory, and the fields that an import can change.
import json { Json }

pub table Field | label: Str    | noun: Str {
  id            | "Employee ID" | "employee ID"
  name          | "Name"        | "name"
  email         | "Email"       | "email"
  title         | "Job title"   | "job title"
  department    | "Department"  | "department"
  location      | "Location"    | "location"
  start_date    | "Start date"  | "start date"
  manager       | "Manager"     | "manager"
}

// The fields that no two people share, so that a row can be matched by either.
pub table Key | field: Field {
  id          | :id
  email       | :email
}

pub Key is Json

// A person's position in the directory. An import never removes anyone, so it doesn't change.
pub type Place = Size

// A text is empty if the person has no such value.
pub data Person {
  id: Text = "",
  name: Text = "",
  email: Text = "",
  title: Text = "",
  department: Text = "",
  location: Text = "",
  start_date: Text = "",
  manager: Place? = none,
}

pub Person is Json

// A tag is an ID or an email in the form in which it's compared, so that e-7 matches E-7.
pub fn Person.tag(self, key: Key) -> Text {
  match key {
    :id => @id.lower_ascii()
    :email => @email.lower_ascii()
  }
}
