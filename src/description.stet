// What a lot is and how its clock is set, and how a lot inherits that from the one before it.
import ./round { Price, Step }

pub type Boxes = Int where it >= 1

// In a lot message, none means "unchanged". In a decoded lot, it means "not known".
pub data Description {
  species: Text? = none,
  grade: Text? = none,
  vessel: Text? = none,
  boxes: Boxes? = none,
  price: Price? = none,
  step: Step? = none,
}

pub fn Description.is_complete(self) -> Bool {
  @species is not none
    and @grade is not none
    and @vessel is not none
    and @boxes is not none
    and @price is not none
    and @step is not none
}

// The names that a lot message has for the fields that this lacks.
pub fn Description.missing_fields(self) -> List<Text> {
  claim result.is_empty() == @is_complete()

  var missing = List<Text>()
  if @species is none { missing.push("species") }
  if @grade is none { missing.push("grade") }
  if @vessel is none { missing.push("vessel") }
  if @boxes is none { missing.push("boxes") }
  if @price is none { missing.push("price") }
  if @step is none { missing.push("step") }
  missing
}

spec fn inherits<T: Exact + Equal>(now: T?, before: T?, mentioned: T?) -> Bool {
  if mentioned is none { now == before } else { now == mentioned }
}

pub fn Description.changed_by(self, changes: Description) -> Description {
  claim inherits(result.species, @species, changes.species)
  claim inherits(result.grade, @grade, changes.grade)
  claim inherits(result.vessel, @vessel, changes.vessel)
  claim inherits(result.boxes, @boxes, changes.boxes)
  claim inherits(result.price, @price, changes.price)
  claim inherits(result.step, @step, changes.step)

  Description {
    species: changes.species else @species,
    grade: changes.grade else @grade,
    vessel: changes.vessel else @vessel,
    boxes: changes.boxes else @boxes,
    price: changes.price else @price,
    step: changes.step else @step,
  }
}

fn differ<T: Equal>(one: T?, other: T?) -> Bool {
  one is not none and other is not none and one != other
}

// Whether each field that both give has the same value.
pub fn Description.agrees_with(self, other: Description) -> Bool {
  // Pooling two descriptions involves no choice just if they agree.
  claim result == (@changed_by(other) == other.changed_by(self))

  not differ(@species, other.species)
    and not differ(@grade, other.grade)
    and not differ(@vessel, other.vessel)
    and not differ(@boxes, other.boxes)
    and not differ(@price, other.price)
    and not differ(@step, other.step)
}

test "a lot keeps what it doesn't mention, and what wasn't known stays unknown" {
  before = Description { species: "cod", boxes: 10, price: 60.00 }
  now = before.changed_by(Description { boxes: 6, grade: "B" })
  expect now == Description { species: "cod", grade: "B", boxes: 6, price: 60.00 }
  expect not now.is_complete()
}
