// Why a request was refused.
import ./units { Name }

pub type Refusal =
  | not_a_command(is_hanging_up: Bool)
  | usage(form: Text)
  | bad_name
  | bad_distance
  | bad_days
  | open_with_days
  | unknown_road
  | unclear_road
  | no_road
  | unknown_mark(Name)
  | which_way(from: Name)
  | no_length
  | off_road
  | no_report
  | not_an_opening
  | already_undone
  | no_damage
  | taken
  | unknown_repair
  | stale
  | unknown_job
  | full
  | too_many_fixes
  | busy

// The first word is for programs, and the rest is for the operator.
pub fn Refusal.message(self) -> Text {
  match self {
    :not_a_command(true) => "not-a-command Hanging up. Call back and send `help` for the commands."
    :not_a_command(false) =>
      "not-a-command No road is selected. You can still send `undo`, or `help`."
    :usage(form) => "usage Send: {form}"
    :bad_name => "bad-name A name is 1 to 40 letters, digits and hyphens."
    :bad_distance => "bad-distance A distance is a number of km, with up to three decimals."
    :bad_days => "bad-days An estimate is 0.01 to 365 days, with up to two decimals."
    :open_with_days => "bad-days An open road needs no work, so leave out the days."
    :unknown_road =>
      "unknown-road There's no such road, so none is selected. Send `roads` for a list."
    :unclear_road => "usage Send `roads` or `road NAME`. No road is selected."
    :no_road => "no-road Select a road first, with `road NAME`."
    :unknown_mark(name) => "unknown-mark This road has no mark called {name}."
    :which_way(from) =>
      "which-way Say which way from {from}, with `toward` and a mark on that side."
    :no_length => "no-length The two distances are the same."
    :off_road => "off-road That runs past the end of the road."
    :no_report => "no-undo This call hasn't saved a report."
    :not_an_opening => "no-undo This call's latest report was of damage. Correct it with `set`."
    :already_undone => "no-undo This call's latest report is already undone."
    :no_damage => "no-damage There's nothing to repair there."
    :taken => "taken Some of that is already booked. Send `jobs` to see who has it."
    :unknown_repair => "unknown-repair That isn't on this call's latest list. Send `next` for one."
    :stale => "stale Something has changed since that list. Send `next` again."
    :unknown_job => "unknown-job There's no such job. Send `jobs` for a list."
    :busy => "busy The desk is busy. Try again soon."
    :full => "full The desk can't hold more stretches. Report a longer one, which joins some."
    :too_many_fixes => "full The jobs can't have more `fix` lines. Finish or drop some first."
  }
}
