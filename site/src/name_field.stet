// Reads the field called "name", which most of the forms have.
import calls { invalid }
import unicode
import ./rules/guest { Name }

pub fn read_name(typed: Str) -> Name {
  Name.of(unicode.trim(typed)) else fail invalid("Enter a name.", field: "name")
}
