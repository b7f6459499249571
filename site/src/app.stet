// Mirror Message Maker: a sheet of smears that spells an answer in a shiny can.
import icons { Icon }
import widgets/toasts
import widgets/tooltips
import ./views/design_files { DesignFiles }
import ./views/draw_panel { DrawPanel }
import ./views/keys
import ./views/look_panel { LookPanel }
import ./views/print_dialog { PrintDialog }
import ./views/printer { ForThePrinter }
import ./views/scene_view { Metals }
import ./views/sheet_panel { SheetPanel }
import ./views/table_panel { TablePanel }
import ./workshop

view Page() {
  <div class="dark" on.keydown={keys.press(event)}>
    <div class="studio">
      <TopBar/>
      <main>
        <DrawPanel/>
        <SheetPanel/>
        <LookPanel/>
        <TablePanel/>
      </main>
      if print_dialog.is_open { <PrintDialog/> }
      if keys.shows_help { <keys.HelpDialog/> }
      <Metals/>
      <toasts.ToastList class.over-printing={print_dialog.is_open}/>
      <tooltips.Tooltips/>
    </div>
    <ForThePrinter/>
  </div>
}

view TopBar() {
  <header>
    <hgroup>
      <h1>"Mirror Message Maker"</h1>
      <p>"Meaningless curves, until someone stands a polished can on them."</p>
    </hgroup>
    <div class="row">
      <IconButton label="Undo" disabled={not workshop.can_undo} on.click={workshop.undo_step()}>
        <Icon name={icons.undo_2}/>
      </IconButton>
      <IconButton label="Redo" disabled={not workshop.can_redo} on.click={workshop.redo_step()}>
        <Icon name={icons.redo_2}/>
      </IconButton>
      <DesignFiles/>
      <IconButton label="Help" on.click={keys.show_help()}><Icon name={icons.info}/></IconButton>
      <button class="primary" on.click={print_dialog.open()}>
        <Icon name={icons.printer}/>
        "Print…"
      </button>
    </div>
  </header>
}

view IconButton(label: Str, children: view(), ...button) {
  <button class="ghost icon" aria-label={label} data-tip={label} ...>children()</button>
}
