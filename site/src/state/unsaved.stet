// The warning that changes couldn't be saved. A slot's own notice never comes back once it's been
// dismissed.
import ./print_setup
import ./studio

var is_dismissed = false

pub live is_warning = (studio.is_waiting or print_setup.is_waiting) and not @is_dismissed

pub fn warn_again() { @is_dismissed = false }

pub fn dismiss() { @is_dismissed = true }
