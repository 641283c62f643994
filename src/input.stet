// What a run is given. menu_reader.stet and calls_reader.stet fill it in from the two files.
import ./menu { Choice }
import ./policy { Policy }
import ./relearn { Percent }

// The rules and the calls, and the menu that's in use today. That menu is usable, but it may break
// a limit or an approval, since those can be newer than it is. `relearn` is the option of that
// name.
pub data Input {
  policy: Policy,
  current: List<Choice>,
  relearn: Percent? = none,
  without_rows: List<Text> = [],  // The destinations that the calls file leaves out.
}

pub data BadInput { message: Text }
