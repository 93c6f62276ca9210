// The ledger goes by names, so no two tasks or teammates may have ones that read the same. Saved
// names may be from before a character was known to be blank, so only a new one is checked.
import calls
import unicode

// Unicode calls this a symbol, but it shows as a space.
const blank_braille = "\u{2800}"

// Names have the same key if they differ only in case, spacing or invisible characters.
pub fn key(name: Str) -> Text {
  visible = unicode.split_where(name, unicode.is_default_ignorable).join("")
  unicode.name_key(unicode.words(visible.replace(blank_braille, " ")).join(" "))
}

pub fn check_not_blank(name: Str, field: Str) {
  if key(name).is_empty() {
    fail calls.invalid("Enter a name of up to 100 characters.", field: field)
  }
}
