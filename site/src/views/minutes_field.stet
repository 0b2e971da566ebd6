// The editor's field for a number of minutes, which is saved at each key.
import ../plan
import ../puzzle { Minutes }

pub view MinutesField(label: Str, saved: Minutes, on.save: Minutes) {
  var minutes = saved

  // The field is tied to a var, which goes back to the old minutes if "1" turns into "1.5". It also
  // follows another tab's edit, and goes back if this tab's is turned down.
  task follow_saved {
    restart on saved, plan.hunt

    @minutes = saved
  }

  <input inputmode="numeric" aria-label={label} value={edit @minutes} on.input={on.save(@minutes)}/>
}
