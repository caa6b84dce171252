import icons { Icon }
import widgets/tabs
import ./charts { Charts }
import ./failures { Failures }
import ./inspector { Inspector }
import ./selection
import ./sheet { Sheet }
import ./table_tools { TableTools }
import ./tables { Table }

view Page() {
  <div class="app">
    <header>
      <h1><Icon name={icons.magnet}/> "Magnet Current Ramp Table"</h1>
    </header>
    <main>
      <Tables/>
      <aside><Failures/><Inspector/></aside>
      <Charts/>
    </main>
  </div>
}

view Tables() {
  <section class="panel" aria-label="Tables">
    <div class="table-bar">
      <tabs.Tabs
        id="tables"
        aria-label="Table"
        items={Table.all}
        selected={selection.open_table}
        on.select={selection.open(value)}
      >
        view label(table) { {table.title} }
      </tabs.Tabs>
      <TableTools/>
    </div>
    <tabs.Panel id="tables"><Sheet/></tabs.Panel>
  </section>
}
