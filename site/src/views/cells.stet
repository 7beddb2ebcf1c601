// How a person's fields are drawn in the cells of a table.
import extra/data_table { Column }
import ../report/listing { Listing }

// These columns suit any table whose rows have a Listing called `person`.
pub fn name_column() -> Column {
  data_table.column("person.name", "Person", also_shows: ["person.id", "person.email"])
}

pub fn job_column() -> Column {
  data_table.column("person.title", "Job", also_shows: ["person.department"])
}

pub fn manager_column() -> Column {
  data_table.column("person.manager_name", "Manager", also_shows: ["person.manager_handle"])
}

pub fn detail_columns() -> List<Column> {
  [
    job_column(),
    data_table.column("person.location", "Location"),
    data_table.column("person.start_date", "Start date"),
    manager_column(),
  ]
}

// `children` are the badges that follow the name.
pub view PersonCell(person: Listing, field: Str, children: view()) {
  match field {
    "person.name" => <div>
      <span class="name"><strong>{person.name}</strong> children()</span>
      <small>{[person.id, person.email].filter(it => it != "").join(" · ")}</small>
    </div>
    "person.title" => <div>{person.title}<small>{person.department}</small></div>
    "person.location" => "{person.location}"
    "person.start_date" => "{person.start_date}"
    else => <div>{person.manager_name}<small>{person.manager_handle}</small></div>
  }
}
