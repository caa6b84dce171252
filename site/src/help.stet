// Says what the page assumes, so that an engineer can judge how far to trust it.
import icons { Icon }
import widgets/dialog
import ./shelf
import ./undo_keys
import ./units { longest_tick }

pub view Help() {
  var is_open = false

  <button
    class="ghost icon"
    aria-label="How it works"
    data-tip="How it works"
    on.click={@is_open = true}
  >
    <Icon name={icons.info}/>
  </button>
  if @is_open {
    // The page doesn't hear a key that's pressed in a dialog.
    <dialog.Dialog
      class="help"
      aria-label="How the page works"
      on.close={@is_open = false}
      on.keydown={undo_keys.press(event)}
    >
      <h2 tabindex="-1" autofocus>"How the page works"</h2>
      <Physics/>
      <Ticks/>
      <Ratings/>
      <Controls/>
      <button on.click={@is_open = false}>"Close"</button>
    </dialog.Dialog>
  }
}

view Physics() {
  <h3>"Currents"</h3>
  <p>
    "A blank lies on the straight ramp between the typed currents above and below it. A coil "
    "starts at zero if its first row is blank, and holds its last typed current. Nothing before "
    "the first row is checked."
  </p>
  <h3>"Voltage" <var>"V = R·I + Σ M·dI/dt"</var></h3>
  <p>
    "The sum has every coil, including the supply's own. It's checked at both ends of every "
    "interval, and passes if it's exactly at a limit. The plasma and the vessel are left out."
  </p>
  <h3>"Heat" <var>"Q = ∫ R·I² dt"</var></h3>
  <p>"Heat gathers from the first row. Resistance is constant, and nothing cools."</p>
  <h3>"Stretching"</h3>
  <p>
    "Every later time moves by the same whole number of milliseconds. Typed currents stay as they "
    "are, and blanks follow their longer ramps."
  </p>
}

view Ticks() {
  <h3>"The tick"</h3>
  <p>
    "Set Tick (ms) to your control system's clock, from 1 to {longest_tick} ms. The time that a cure "
    "adds is then rounded up to a whole number of ticks, and so is the length that suits every "
    "supply. If that would overshoot the cure, you get the next number of ticks that works, or are "
    "told that there's none. A length that you type, or pick on the curve, is used as it is."
  </p>
  <p>
    "The tick changes no time, current or failure. It's the same for every plan, and this browser "
    "remembers it. It isn't saved in files, and Undo leaves it alone."
  </p>
}

view Ratings() {
  <h3>"A supply's ratings"</h3>
  <p>
    "In Coils, each supply has a range of voltage and a range of current, which both include zero. "
    "A blank lowest voltage is minus the highest, and a blank lowest or highest current is no "
    "limit. Type 0 for a supply that works one way only. A current range may be zero alone, but a "
    "voltage range may not."
  </p>
  <p>
    "Each typed current outside its range is a failure, which no stretch cures. A blank never is. "
    "A voltage failure is shown at the end that's furthest outside its range, and a percentage is "
    "of the limit on the value's own side. The charts' dashed lines are the chosen coil's limits, "
    "and a hollow dot is a failure of a coil that has other limits."
  </p>
}

view Controls() {
  <h3>"The tables"</h3>
  <p>
    "A mark for voltage or heat is for the interval that leads up to its row. Typing or pasting "
    "replaces a cell's text, and Delete blanks it. To edit it, press Enter or F2, double-click it, "
    "or tap it once it's chosen. Drag or hold Shift to select a block, and copy and paste as in a "
    "spreadsheet. Your plan is kept in this browser, and is sent nowhere. "
    "Bring back has the last {shelf.capacity} plans that were replaced, with the latest first."
  </p>
  <h3>"The keys"</h3>
  <p>
    "Tab moves one cell right, and from the last column to the start of the next row. Shift+Tab "
    "is the reverse, and Enter after an entry goes straight down. A refused entry stays open. Tab "
    "leaves the table only from its very last cell, and Shift+Tab from its first, or either "
    "straight after an Escape that had no entry to drop."
  </p>
  <p>
    "An arrow key ends an entry and moves. In a cell that you opened for editing, Left and Right "
    "move the caret instead. While something is half typed, Ctrl+Z takes back only that typing. "
    "Otherwise it does what Undo does."
  </p>
}
