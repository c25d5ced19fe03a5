// Someone whose hours can be reserved, as they're saved.

// A form shows the message that follows each `where`.
pub type Name = Text
  where not it.is_blank() and it.char_count() <= 100, "Enter a name of up to 100 characters."

pub type Job = Text where it.char_count() <= 60, "Keep the job to 60 characters."
pub type WeeklyHours = Int where 0 <= it <= 168, "Enter a whole number of hours, from 0 to 168."

pub data Person { name: Name, job: Job = "", weekly_hours: WeeklyHours = 0 }
