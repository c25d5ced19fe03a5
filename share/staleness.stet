// Refusing a change because the screen that it was made from is behind.
import calls { CallError }

// A `Seen` or an `Edit` refuses with this code too, so a form can treat them all alike.
const code = "changed_elsewhere"

pub fn out_of_date(message: Str) -> CallError { calls.invalid(message).with_code(code) }

pub fn is_out_of_date(refusal: CallError) -> Bool { refusal.code == code }
