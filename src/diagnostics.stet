// What irr itself tells the user, on standard error.
must only panic explicitly

import io

// The command couldn't do its job, which is different from the simulated program failing.
pub data Refusal { message: Text }

pub fn say(message: Str) { io.print_error("irr: {message}") }
