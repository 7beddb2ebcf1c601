// What the administrator decides about an import, and the first guess at it.
import json { Json }
import text_search
import unicode
import ./dates { DateOrder }
import ./person { Field, Key }
import ./sheet { Row, Sheet, tidy }

// What a column is used for. `headers` are the names that it's guessed from, likeliest first.
pub table Role | label: Str                   | field: Field? | headers: Str {
  ignored      | "Don’t import"               | none          | ""
  id           | "Employee ID"                | :id           | "employeeid staffid empid employeenumber staffnumber employeeno staffno empno emp id"
  name         | "Name"                       | :name         | "fullname name employeename staffname firstname givenname forename first employee"
  last_name    | "Last name (joined to Name)" | :name         | "lastname surname familyname last"
  email        | "Email"                      | :email        | "workemail email emailaddress mail"
  title        | "Job title"                  | :title        | "jobtitle position role job title"
  department   | "Department"                 | :department   | "department dept team division"
  location     | "Location"                   | :location     | "location office site city"
  start_date   | "Start date"                 | :start_date   | "startdate hiredate datejoined started joined start"
  manager      | "Manager"                    | :manager      | "managerid manageremail manager linemanager reportsto supervisor managername boss"
}

const first_name_headers: List<Text> = ["firstname", "givenname", "forename", "first"]

pub type Blanks = leave_alone | erase

// Whom the sheet lists. Nobody can be missing from it unless that's everyone.
pub type Scope = some_staff | everyone

// `roles` has one for each of the sheet's columns.
pub data Settings {
  roles: List<Role> = [],
  key: Key = :id,
  blanks: Blanks = :leave_alone,
  date_order: DateOrder = :ask,
  scope: Scope = :some_staff,
}

pub Role is Json
pub Blanks is Json
pub Scope is Json
pub Settings is Json

pub fn Settings.guess(sheet: Sheet) -> Settings {
  headers = sheet.headers.map(header => words_of(header).join(""))
  var roles = List.filled(headers.size, Role.ignored)
  for role in Role.all {
    found = role.headers.words().list().filter_map(known => headers.find_where(it => it == known))
    if found.first() is some(column) { roles[column] = role }
  }

  var settings = Settings { roles }
  if settings.roles.find(:name) is some(column) and first_name_headers.has(headers[column]) {
    if not settings.roles.has(:last_name) { settings.release(:name) }
  } else if not settings.roles.has(:name) or settings.repeats_last_name(sheet) {
    settings.release(:last_name)
  }

  if settings.column(:id) is none and settings.column(:email) is not none { settings.key = :email }
  settings
}

// Returns the first column that fills a field.
pub fn Settings.column(self, field: Field) -> Size? { @columns(field).first() }

// Only a name can have two columns, and then the first name comes first.
pub fn Settings.columns(self, field: Field) -> List<Size> {
  Role.all.filter(role => role.field == field).filter_map(role => @roles.find(role))
}

// What a row says of a field, tidied. It's empty if no column has that field.
pub fn Settings.cell(self, row: Row, field: Field) -> Text {
  tidy(@columns(field).map(column => row.cell(column)).join(" "))
}

// Gives a column a role, and takes that from any other column that had it.
pub fn Settings.assign(edit self, column: Size, role: Role) {
  @release(role)
  @roles[column] = role
}

fn Settings.release(edit self, role: Role) {
  if @roles.find(role) is some(column) { @roles[column] = :ignored }
}

// Some sheets have a full name, and beside it a last name to sort by.
fn Settings.repeats_last_name(self, sheet: Sheet) -> Bool {
  [name, last] = @columns(:name) else return false
  filled = sheet.rows.filter(row => not row.cell(last).is_blank())
  filled.count(row => has_last_name(row.cell(name), row.cell(last).trim())) * 2 > filled.size
}

fn has_last_name(name: Str, last: Str) -> Bool {
  // A script with no capitals, such as Chinese, may have no spaces either.
  if unicode.lower(last) == unicode.upper(last) { return name.contains(last) }
  words_of(last).all(word => words_of(name).has(word))
}

fn words_of(text: Str) -> List<Text> {
  folded = text_search.fold(text)
  unicode
    .split_where(folded, c => not unicode.is_letter(c))
    .filter(it => it != "")
    .map(it => "{it}")
}
