// A line that says how the player's last request went.

pub var text: Text? = none

pub fn say(words: Str) { @text = words }
pub fn clear() { @text = none }
