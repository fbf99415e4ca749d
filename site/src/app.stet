import icons { Icon }
import widgets/toasts
import ./downloads
import ./hand
import ./settings_panel { Settings }
import ./sheet { Sheet }
import ./studio
import ./toolbox { Toolbox }

view Page() {
  <div class="app">
    <header>
      <img src="/icon.svg" alt=""/>
      <h1>"Bubbles in Every Gap"</h1>
      <button
        class="ghost icon"
        aria-label="Undo"
        disabled={not studio.can_undo}
        on.click={studio.step_back()}
      >
        <Icon name={icons.undo_2}/>
      </button>
      <button
        class="ghost icon"
        aria-label="Redo"
        disabled={not studio.can_redo}
        on.click={studio.step_forward()}
      >
        <Icon name={icons.redo_2}/>
      </button>
      <button
        aria-label="Save PNG"
        disabled={not downloads.has_bubbles}
        on.click={downloads.save_png()}
      >
        "PNG"
      </button>
      <button class="primary" disabled={not downloads.has_bubbles} on.click={downloads.save_svg()}>
        <Icon name={icons.download}/>
        "Save SVG"
      </button>
    </header>
    <main>
      <Sheet/>
      <p class="hint">{hand.tool.hint}</p>
    </main>
    <Toolbox/>
    <Settings/>
    <toasts.ToastList/>
  </div>
}
