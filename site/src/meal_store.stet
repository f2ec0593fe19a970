// The text of each kept meal, by its dish's id. Each has its own key, so that neither damage to one
// meal nor another tab's change to it can touch the rest.

pub fn read(id: Str) -> Text? { Storage.get(:local, key_of(id)) }

// Returns false if it couldn't be kept.
pub fn write(id: Str, text: Str) -> Bool { Storage.set(:local, key_of(id), text) }

pub fn forget(id: Str) { _ = Storage.set(:local, key_of(id), none) }

fn key_of(id: Str) -> Text { "meal/{id}" }
