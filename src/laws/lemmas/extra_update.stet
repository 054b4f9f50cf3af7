// An update that doesn't make its source any fresher leaves every age as it was.
import ../../meaning { newest }
import ../../update { Update }

// An update that's no newer than one which had arrived by then makes no difference at any time.
pub proof fn overtaken_update_changes_nothing(updates: [Update], late: Update) {
  require any other in updates {
    other.arrived <= late.arrived and other.created >= late.created
  }

  claim every tick: Int { newest(updates + [late], tick) == newest(updates, tick) }
}
