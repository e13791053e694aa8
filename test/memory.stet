// Fills the built broker's memory, and requires it to start again. slow/memory.stet is more
// patient.
//
// It starts in an empty folder, with the program's path in PROGRAM and a free port in PORT.
import ./broker
import ./filling

fn main() {
  port = broker.prepare()
  filling.fill_and_restart(port, "usual", has_inquiries: true, patience: 0s)
}
