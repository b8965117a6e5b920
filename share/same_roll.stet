// When two labels name the same roll. A label can be respelled until an offer is accepted, so match
// one from the history, a draft or an earlier screen by its key.
//
// The store's rules and the spec functions don't use this, so that a slip here breaks them.
import ./names
import ./rolls { Roll }

// It's the same for labels that differ only in case or in the size of their spaces.
pub fn key_of(label: Str) -> Text { names.key_of(label) }

pub fn keys_of(rolls: [Roll]) -> List<Text> { rolls.map(roll => key_of(roll.label)) }

// Where that roll is in a packing list, given the list's keys.
pub fn position_of(label: Str, keys: [Text]) -> Int? { keys.find(key_of(label)) }
