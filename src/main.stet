// A broker that sends newly transcribed archive entries to the caseworkers whose inquiries they may
// answer. README.md describes the protocol.
import cli
import error
import net
import settings
import system
import tasks
import server/config
import server/listener
import server/rules
import server/saved_state
import server/saved_state_disk
import ./access { Staff }
import ./memory
import ./profiles { Lexicon }
import ./sounds { RuleFile, Sounds }
import ./state { database, first_start_step }
import ./talk
import ./towns { TownFile, Towns }

// **Waiting.** Once it has started, only a client's request changes anything, so nothing expires.
claim never uses saved_state.Database.change except [talk.carry_out, prepare_state]

data Options is cli.Cli {
  listen: net.Address,  // where clients connect
  data: cli.File,       // the folder that the broker keeps its data in
  sounds: cli.File,     // the sound-alike rules
  towns: cli.File,      // the table of town names
}

// An entry is saved with all of its matches, which the caseworkers' quotas already limit. A second
// limit would let enough inquiries about one name keep an entry from ever being published.
const store_options = saved_state.Options { max_change_bytes: system.no_limit }

// The exit code is 2 for a bad setting, 3 if the data is in use, 4 if it's damaged, and 1 for any
// other failure.
fn main() {
  system.private_file_modes()  // so that this machine's other users can't read what it saves
  options = cli.read<Options>("name-watch")
  staff = access.staff_from_env()
  lexicon = read_lexicon(options)
  with memory.Memory = memory.Gauge() {
    open_and_serve(options, staff, lexicon) catch error.Error { cause: :no_memory, .. } {
      fail memory.too_little_to_start()
    }
  }
}

fn open_and_serve(options: Options, staff: Staff, lexicon: Lexicon) {
  with saved_state.Store = saved_state_disk.open_in(database, options.data.path(), store_options) {
    database.upkeep().run(() => {
      prepare_state(lexicon)
      serve(options.listen, staff, lexicon)
    })
  }
}

fn read_lexicon(options: Options) -> Lexicon {
  rule_file = settings.json_file<RuleFile>(options.sounds.path())
  sounds = Sounds(rule_file) catch repeated {
    fail config.exit_error(
      2,
      "the sound-alike rules have more than one rule for {repeated.letters}",
    )
  }

  Lexicon { sounds, towns: Towns(settings.json_file<TownFile>(options.towns.path())) }
}

fn prepare_state(lexicon: Lexicon) {
  var step = first_start_step
  while step is not :ready {
    step = database.change(rules.no_caller(), (state, _) => state.continue_start(lexicon, step))
  }
}

fn serve(address: net.Address, staff: Staff, lexicon: Lexicon) {
  has_listened = listener.serve(
    address.host,
    address.port,
    talk.options,
    port => Console.line("listening on {address.line_with_port(port)}"),
    connection => talk.handle_connection(edit connection, staff, lexicon),
    talk.send_goodbye,
  )
  if not has_listened { tasks.quit(1) }
}
