import widgets/toasts
import ./hand
import ./sheet { Sheet }
import ./toolbox { Toolbox }

view Page() {
  <div class="app">
    <header>
      <img src="/icon.svg" alt=""/>
      <h1>"Bubbles in Every Gap"</h1>
    </header>
    <main>
      <Sheet/>
      <p class="hint">{hand.tool.hint}</p>
    </main>
    <Toolbox/>
    <toasts.ToastList/>
  </div>
}
