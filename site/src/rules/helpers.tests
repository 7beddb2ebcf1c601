import ./directory { Directory }
import ./person { Person }

// Ada manages Bo, who manages two people called Sam Lee.
pub fn small_firm() -> Directory {
  people = [
    Person {
      id: "1",
      name: "Ada Byron",
      email: "ada@x.org",
      title: "Head",
      formerly: ["Ada King"],
    },
    Person { id: "2", name: "Bo Diaz", email: "bo@x.org", title: "Chef", manager: 0 },
    Person { id: "3", name: "Sam Lee", email: "sam@x.org", title: "Cook", manager: 1 },
    Person { id: "4", name: "Sam Lee", email: "lee@x.org", title: "Porter", manager: 1 },
  ]
  Directory.restore(people) else panic("they break no rule")
}

// Ann manages Bo and Di, and Bo manages Cy.
pub fn padded_firm() -> Directory {
  people = [
    Person { id: "00007", name: "Ann Roe", email: "ann@x.org", title: "Chief" },
    Person { id: "00042", name: "Bo Diaz", email: "bo@x.org", title: "Cook", manager: 0 },
    Person { id: "315", name: "Cy Wu", email: "cy@x.org", title: "Porter", manager: 1 },
    Person { id: "E-007", name: "Di Ito", email: "di@x.org", title: "Clerk", manager: 0 },
  ]
  Directory.restore(people) else panic("they break no rule")
}

// As it may have been saved when 007 and 7 were two IDs.
pub fn firm_with_lookalikes() -> Directory {
  people = [
    Person { id: "007", name: "Ann Roe", email: "ann@x.org" },
    Person { id: "7", name: "Bo Diaz", email: "bo@x.org" },
    Person { id: "8", name: "Cy Wu", email: "cy@x.org", manager: 1 },
  ]
  Directory.restore(people) else panic("they break no rule")
}
