// Checks the hints of every challenge but The whole lawn, which slow/hints.stet has.
import ./par_model

fn main() { par_model.check_hints(max_par: 4, cursors: 4) }
