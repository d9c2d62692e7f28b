// Warblers on the Cargo Deck: a puzzle of overlapping bird counts.
import extra/data_table/cells
import widgets/tabs
import ./cursor
import ./rules/layout { Grouping }
import ./views/board { Board }

view Page() {
  fn press(event: KeyEvent) {
    if event.in_text_field or not event.key.starts_with("Arrow") { return }
    move = cells.move_for(event.key, false, false) else return
    event.prevent_default()
    cursor.move(move)
  }

  <div class="page" on.keydown={press(event)}>
    <header class="masthead"><h1>"Warblers on the Cargo Deck"</h1></header>
    <main>
      <div class="toolbar">
        // The tabs keep the arrow keys to themselves.
        <div on.keydown={if event.key.starts_with("Arrow") { event.stop_propagation() }}>
          <tabs.Tabs
            id="grouping"
            aria-label="Grouping"
            items={Grouping.all}
            selected={cursor.grouping}
            on.select={cursor.regroup(value)}
          >
            view label(grouping) { {grouping.label} }
          </tabs.Tabs>
        </div>
      </div>
      <tabs.Panel id="grouping"><Board/></tabs.Panel>
    </main>
  </div>
}
