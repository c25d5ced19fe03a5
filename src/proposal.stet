// A proposal, as it's saved. A signed one is also called a project.

pub type Title = Text
  where not it.is_blank() and it.char_count() <= 100, "Enter a title of up to 100 characters."

pub type Client = Text
  where not it.is_blank() and it.char_count() <= 100, "Enter a client of up to 100 characters."

pub type Notes = Text where it.char_count() <= 4_000, "Keep the notes to 4,000 characters."

// What's being pitched, and to whom. It's saved apart from the rest, in a private table.
pub data Brief { title: Title, client: Client, notes: Notes = "" }

pub data Proposal { lead_id: Text }
