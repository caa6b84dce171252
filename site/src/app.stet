import icons { Icon }
import widgets/tabs
import widgets/toasts
import widgets/tooltips
import ./charts { Charts }
import ./draft
import ./failures { Failures }
import ./help { Help }
import ./inspector { Inspector }
import ./selection
import ./sheet { Sheet }
import ./table_tools { TableTools }
import ./tables { Table }
import ./toolbar { Toolbar }
import ./undo_keys

view Page() {
  <div
    class="app"
    on.keydown={undo_keys.press(event)}
    on.beforeinput={undo_keys.refuse_browser_undo(event)}
  >
    <header>
      <h1><Icon name={icons.magnet}/> "Magnet Current Ramp Table"</h1>
      <div class="commands"><Toolbar/><Help/></div>
    </header>
    if draft.is_unreadable {
      <p class="alert warning" role="alert">
        "The plan that this browser had saved couldn't be read, so this is the example."
      </p>
    }
    <main>
      <Tables/>
      <aside><Failures/><Inspector/></aside>
      <Charts/>
    </main>
    <toasts.ToastList class="notices"/>
    <tooltips.Tooltips/>
  </div>
}

view Tables() {
  <section class="panel" aria-label="Tables">
    <div class="table-bar">
      <tabs.Tabs
        id="tables"
        aria-label="Table"
        items={Table.all}
        selected={selection.open_table}
        on.select={selection.open(value)}
      >
        view label(table) { {table.title} }
      </tabs.Tabs>
      <TableTools/>
    </div>
    <tabs.Panel id="tables"><Sheet/></tabs.Panel>
  </section>
}
