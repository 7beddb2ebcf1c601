// A person as tables and files show them, with every field as text.
import fields
import json { Json }
import ../rules/directory { Directory }
import ../rules/person { Field, Person, Place }

pub data Listing {
  place: Place,
  id: Text,
  name: Text,
  email: Text,
  title: Text,
  department: Text,
  location: Text,
  start_date: Text,
  manager_handle: Text,
  manager_name: Text,
}

pub Listing is fields.Fields
pub Listing is Json

pub fn Listing.new(directory: Directory, place: Place) -> Listing {
  person = directory.people[place]
  Listing {
    place,
    id: person.id,
    name: person.name,
    email: person.email,
    title: person.title,
    department: person.department,
    location: person.location,
    start_date: person.start_date,
    manager_handle: person.manager.map(above => directory.people[above].surest_handle()) else "",
    manager_name: person.manager.map(above => copy directory.people[above].name) else "",
  }
}

pub fn Listing.handle(self) -> Text {
  Person { id: @id, name: @name, email: @email }.surest_handle()
}

// What a cell would have to say to give this field its value.
pub fn Listing.cell(self, field: Field) -> Text {
  match field {
    :id => @id
    :name => @name
    :email => @email
    :title => @title
    :department => @department
    :location => @location
    :start_date => @start_date
    :manager => @manager_handle
  }
}

pub fn Listing.shown(self, field: Field) -> Text {
  if field == :manager and @manager_name != "" { return "{@manager_name} ({@manager_handle})" }
  @cell(field)
}
