import icons { Icon }
import widgets/dialog
import widgets/toasts
import widgets/tooltips
import ./commands
import ./downloads
import ./hand
import ./help { Help }
import ./messages { Messages }
import ./print_panel { PrintPanel }
import ./settings_panel { Settings }
import ./sheet { Sheet }
import ./studio
import ./toolbox { Toolbox }

// Own work is replaced only after a yes.
claim before studio.replace_with(_) { not studio.holds_own_work() or dialog.confirm returned true }

// No control can start again but by way of the action that asks.
claim never uses studio.replace_with except [studio.start_from]

// A toast that's shown any other way can't be taken back, so it would pile up with the next.
claim never uses toasts.show
claim never uses toasts.show_with_button except [messages.refuse, messages.report_failure]

view Page() {
  <div class="app" on.keydown={commands.press(event)}>
    <header>
      <img src="/icon.svg" alt=""/>
      <h1>"Bubbles in Every Gap"</h1>
      <Actions/>
    </header>
    <main>
      <Sheet/>
      <p class="hint">{hand.tool.hint}</p>
    </main>
    <Toolbox/>
    <Settings/>
    <PrintPanel/>
    if commands.shows_help { <Help on.close={commands.show_help(false)}/> }
    <dialog.ConfirmDialog/>
    <Messages/>
    <tooltips.Tooltips/>
  </div>
}

view Actions() {
  <div class="actions">
    <IconButton label="Undo" disabled={not studio.can_undo} on.click={studio.step(:back)}>
      <Icon name={icons.undo_2}/>
    </IconButton>
    <IconButton label="Redo" disabled={not studio.can_redo} on.click={studio.step(:forward)}>
      <Icon name={icons.redo_2}/>
    </IconButton>
    <IconButton label="Help" on.click={commands.show_help(true)}>
      <Icon name={icons.circle_help}/>
    </IconButton>
    <button disabled={not downloads.has_bubbles} on.click={downloads.save_png()}>"Save PNG"</button>
    <button class="primary" disabled={not downloads.has_bubbles} on.click={downloads.save_svg()}>
      <Icon name={icons.download}/>
      "Save SVG"
    </button>
  </div>
}

view IconButton(label: Str, children: view(), ...button) {
  <button class="ghost icon" aria-label={label} data-tip={label} ...>children()</button>
}
