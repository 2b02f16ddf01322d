// The fields that a form can have, and how what's typed in one is read or refused.
import unicode
import ./meal { Count, max_number }

pub table Label | text: Str {
  time          | "Time"
  date          | "Date"
  name          | "Name"
  cooks         | "Cooks"
  racks         | "Racks"
  gap           | "Gap"
  can_wait      | "Can wait"
  minutes       | "Minutes"
  degrees       | "Degrees"
  minutes_ago   | "Minutes ago"
  done          | "Done"
  oven          | "Oven"
}

pub data Field { label: Label, value: Text = "", hint: Text = "" }

pub data InvalidField { label: Label, message: Text }

pub fn Field.invalid(self, complaint: Str) -> InvalidField {
  InvalidField { label: @label, message: "{@label.text} {complaint}." }
}

pub fn Field.text(self) -> Str { unicode.trim(@value) }

pub fn Field.is_blank(self) -> Bool { @text().is_empty() }

// The answers that are typed with commas between them.
pub fn Field.parts(self) -> List<Field> {
  @text()
    .split(',')
    .map(part => Field { label: @label, value: part })
    .filter(part => not part.is_blank())
}

pub fn Field.number_in(self, least: Int, most: Int) -> Int? {
  number = try @text().to_int()
  if least <= number <= most { number } else { none }
}

pub fn whole_number(least: Int, most: Int) -> Text {
  "a whole number from {least} to {most.with_commas()}"
}

// Fails unless it has a number that a meal can hold.
pub fn Field.count(self, least: Count) -> Count {
  @number_in(least, max_number) else fail @invalid("has to be {whole_number(least, max_number)}")
}
