// What a run says on standard error as it goes.
import system

pub fn progress(message: Str) { Log.line(system.unquoted_line(message)) }

pub fn warn(message: Str) { progress("restripe: {message}") }
