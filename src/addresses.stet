// A team and an invitation take the same addresses, so whoever is invited can be put on a team.
import calls
import email { Email }
import ../share/teammate

// Returns the address in the form that's saved and compared.
pub fn checked(typed: Str) -> Text {
  address = teammate.plain_address(typed)
  if not address.is_ascii() {
    fail calls.invalid(
      "Letters and symbols outside ASCII, such as é, aren't supported in an address.",
      field: "email",
    )
  }

  if Email.read(address) is none {
    fail calls.invalid("Enter an email address.", field: "email")
  }

  address
}
