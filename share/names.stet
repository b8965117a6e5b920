import unicode

// Two names with the same key would be taken for each other. A page shows any run of spaces as one.
pub fn key_of(name: Str) -> Text { unicode.name_key(unicode.words(name).join(" ")) }
