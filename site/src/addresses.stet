// The addresses that several screens link to.

// request_screen.stet is the screen that's there.
pub fn request_address(lab: Str, number: Int) -> Href { "/requests/{lab}/{number}" }
