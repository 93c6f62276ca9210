// The ledger goes by names, so no two tasks or teammates may have ones that read the same.
import unicode

// Names have the same key if they differ only in case, spacing or invisible characters.
pub fn key(name: Str) -> Text {
  visible = unicode.split_where(name, unicode.is_default_ignorable).join("")
  unicode.name_key(unicode.words(visible).join(" "))
}
