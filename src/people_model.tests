// Adds and removes people on the real server, in any order, and compares it with a plain list.
import server/scenarios { TestClient, move_clock }
import ./examples { example_file, made_distinct }
import ./scenes { restart_with_admin, with_server }
import ./users {
  add_drive, add_engineer, can_log_in, id_of, issue_key, listed, log_in, people_listed,
  removable_by, remove_person, upload,
}

with scenarios

// With so few, a name is often used again.
type Name = admin | bea | cy | di

// A number picks one of the people, and `by` may pick one who has been removed.
type Step =
  | restart(Name)
  | add_engineer(Name)
  | remove(by: u8, whom: u8)
  | issue_key(by: u8)
  | set_clock_back

type Steps = List<Step> where it.size <= 10

data Person { name: Text, id: Text, session: TestClient, is_admin: Bool, is_removed: Bool = false }

// `people` has everyone who was ever added, in that order.
data Plant {
  people: List<Person>,
  pump: TestClient,
  trips: List<Text> = [],
  started_with: List<Name> = [:admin],
}

fn signed_in(name: Str, is_admin: Bool) -> Person {
  Person { name, id: id_of(name), session: log_in(name), is_admin }
}

fn Plant.has(self, name: Str) -> Bool { @people.any(it => it.name == name and not it.is_removed) }

// The status that a removal has to get.
fn Plant.removal(self, by: Int, whom: Int) -> Int {
  if @people[by].is_removed { return 401 }
  if not @people[by].is_admin { return 403 }
  if @people[whom].is_removed { return 404 }
  if whom < by or not @people[whom].is_admin { 303 } else { 403 }
}

fn Plant.take_step(edit self, step: Step) {
  admins = @people.filter(it => it.is_admin and not it.is_removed)
  expect not admins.is_empty()
  match step {
    :restart(new) => {
      restart_with_admin(new.name)
      is_new = not @started_with.has(new) and not @has(new.name)
      if is_new { @people.push(signed_in(new.name, true)) }
      @started_with.push(new)
    }
    :add_engineer(new) => if not @has(new.name) {
      _ = add_engineer(admins[0].session, new.name)
      @people.push(signed_in(new.name, false))
    }
    :remove(first, second) => {
      (by, whom) = (first % @people.size, second % @people.size)
      status = remove_person(@people[by].session, @people[whom].id)
      expect status == @removal(by, whom)
      if status == 303 { @people[whom].is_removed = true }
    }
    :issue_key(by) => @pump = issue_key(admins[by % admins.size].session, "pump")
    :set_clock_back => move_clock(-1h)
  }
}

// Whatever has happened, the drive can upload, and just those who remain can read its trips.
fn Plant.check(edit self) {
  @trips.push(upload(@pump, made_distinct(example_file, @trips.size)))
  for at, person in @people {
    if person.is_removed {
      expect person.session.get("/trips").status() == 401
      expect person.session.post("/drives/pump/key/revoke", "", :form).status() == 401
      expect can_log_in(person.name) == @has(person.name)
      continue
    }

    expect listed(person.session, "").sorted() == @trips.sorted()
    if person.is_admin {
      present = @people.filter(it => not it.is_removed).map(it => copy it.name)
      expect people_listed(person.session).sorted() == present.sorted()

      var removable = List<Text>()
      for whom, other in @people {
        if @removal(at, whom) == 303 { removable.push(other.name) }
      }

      expect removable_by(person.session).sorted() == removable.sorted()
    }
  }
}

test "who may remove whom follows the order of adding, and a removal ends only one's access" (
  steps: Steps,
) {
  set_time_limit(2m)
  with_server(() => {
    first = signed_in("admin", true)
    var plant = Plant { people: [first], pump: add_drive(first.session, "pump") }
    for step in steps {
      plant.take_step(step)
      plant.check()
    }
  })
}
