// What can go wrong, apart from a failure of the system, which is an `io.Error`.

// The user's input can't be accepted. What's refused has changed nothing, but a list that another
// run spoils is refused partway, and keeps the rows that it had made.
pub data Refusal { message: Text }

// One of the index's own files isn't as this program left it.
pub data Damage { message: Text }
