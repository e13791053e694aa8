// Fills the built broker's memory until it has taken no entry for 20 s, and requires it to start
// again. Run it in an empty folder, with the broker's path in PROGRAM and a free port in PORT.
import ../test/broker
import ../test/filling

fn main() {
  port = broker.prepare()
  filling.fill_and_restart(port, "both", has_inquiries: true, patience: 20s)
  filling.fill_and_restart(port, "entries", has_inquiries: false, patience: 20s)
}
