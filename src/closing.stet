// How long things may go on after the terminal has closed, or a signal such as SIGTERM has come.

// README.md promises that the program has ended by then, and test/closing.py holds it to that.
const promised_time = 10s

// A search for stars, or an export, is cut short after this.
pub const time_to_search = 1s

// Any keys that are still left after this are dropped, and the map is saved.
pub const time_for_keys = 6s

// Once the map has been saved, the terminal gets this much longer to take the last output.
pub const time_for_output = 1s

// After this the program is ended, whatever it's doing.
pub const time_to_stop = 8s

// A search leaves time for the keys behind it. They and the output leave a second for the save.
expect time_to_search < time_for_keys
expect time_for_keys + 1s + time_for_output <= time_to_stop
expect time_to_stop < promised_time
