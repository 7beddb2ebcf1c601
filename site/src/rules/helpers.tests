import ./directory { Directory }
import ./person { Person }

// Ada manages Bo, who manages two people called Sam Lee.
pub fn small_firm() -> Directory {
  people = [
    Person {
      id: "1",
      name: "Ada Byron",
      email: "ada@x.org",
      title: "Head",
      formerly: ["Ada King"],
    },
    Person { id: "2", name: "Bo Diaz", email: "bo@x.org", title: "Chef", manager: 0 },
    Person { id: "3", name: "Sam Lee", email: "sam@x.org", title: "Cook", manager: 1 },
    Person { id: "4", name: "Sam Lee", email: "lee@x.org", title: "Porter", manager: 1 },
  ]
  Directory.restore(people) else panic("they break no rule")
}
