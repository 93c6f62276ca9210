// The people on a project's team.

pub type Name = Text
  where not it.is_blank() and it.char_count() <= 100, "Enter a name of up to 100 characters."

pub table TeamRole | label: Str    | summary: Str {
  manager          | "Manager"     | "Plans the tasks, fixes the promise, and can revise any task."
  contributor      | "Contributor" | "Owns tasks, and revises how long they'll take."
  sponsor          | "Sponsor"     | "Sees everything, and changes nothing."
}

// A place on a team belongs to whoever signs in with its address, so it can be given tasks before
// they have an account.
pub data Teammate { key id: Int, name: Name, address: Text, role: TeamRole }

// Addresses are saved and compared in this form. Only ASCII letters are lowered, so that two
// accounts never come out the same.
pub fn plain_address(email: Str) -> Text { email.trim().lower_ascii() }
