// Checks the hints of every challenge, which is too slow for the gate. README.md says how to run
// it.
import /test/par_model

fn main() { par_model.check_hints(max_par: 5, cursors: 40) }
