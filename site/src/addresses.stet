// Addresses that more than one file has to agree on.

// Where `EditRoundScreen` is. What's typed there is kept under this address too.
pub fn edit_form(id: Str) -> Href { "/rounds/{id}/edit" }
