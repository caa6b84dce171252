// The commands that act on the whole plan.
import browser
import icons { Icon }
import uploads
import widgets/menus
import widgets/toasts
import ./draft
import ./examples
import ./formats { plan_file, read_plan, results_file }
import ./plan { Plan }
import ./selection
import ./shelf

pub view Toolbar() {
  <button
    class="ghost icon"
    aria-label="Undo"
    data-tip="Undo"
    disabled={not draft.can_undo}
    on.click={draft.undo()}
  >
    <Icon name={icons.undo_2}/>
  </button>
  <button
    class="ghost icon"
    aria-label="Redo"
    data-tip="Redo"
    disabled={not draft.can_redo}
    on.click={draft.redo()}
  >
    <Icon name={icons.redo_2}/>
  </button>
  <menus.Menu class="ghost">
    view label() { "New" }
    <menus.MenuItem on.click={start_over(examples.blank_shot(draft.plan.coils))}>
      "Blank shot on these coils"
    </menus.MenuItem>
    <menus.MenuItem on.click={start_over(examples.blank())}>"Blank machine"</menus.MenuItem>
    <menus.MenuItem on.click={start_over(examples.tokamak())}>"Example shot"</menus.MenuItem>
  </menus.Menu>
  <uploads.FileButton
    class="ghost"
    accept=".json"
    multiple={false}
    on.files={for file in value { open(file) }}
  >
    "Open"
  </uploads.FileButton>
  if not shelf.plans.is_empty() {
    <menus.Menu class="ghost">
      view label() { "Bring back" }
      for index, plan in shelf.plans key index {
        <menus.MenuItem on.click={start_over(plan)}>
          "Plan {index + 1}: {summary(plan)}"
        </menus.MenuItem>
      }
    </menus.Menu>
  }
  <menus.Menu class="ghost">
    view label() { "Save" }
    <menus.MenuItem on.click={download("ramp-table.json", plan_file(draft.plan))}>
      "Plan, to open again (JSON)"
    </menus.MenuItem>
    <menus.MenuItem on.click={download("ramp-results.csv", results_file(draft.plan, draft.report))}>
      "Results, for a spreadsheet (CSV)"
    </menus.MenuItem>
  </menus.Menu>
}

fn summary(plan: Plan) -> Text {
  last = plan.rows[plan.rows.size - 1]
  "{plan.coils.size.with_noun("coil", "coils")}, {plan.rows.size} times, to {last.time} ms"
}

fn download(name: Str, text: Str) { Files.download(File([text], name)) }

fn start_over(plan: Plan) {
  if plan != draft.plan {
    shelf.keep(draft.plan)
    toasts.show("The plan was replaced. Undo brings the last one back.")
  }

  draft.change_to(plan)
  selection.inspect_first_failure()
}

action open(file: File) {
  queue if running

  text = await Files.read_text(file) else ""
  plan = read_plan(text) catch mistake {
    toasts.show("That file wasn't opened. {mistake.message}", kind: :error, duration: 15s)
    return
  }

  start_over(plan)
}
