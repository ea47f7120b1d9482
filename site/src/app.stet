// The page.
import widgets/toasts
import ./page/ant_card { AntCard }
import ./page/controls { Controls }
import ./page/keys
import ./page/masthead { Masthead }
import ./page/notebook { Notebook }
import ./page/stage { Stage }

view Page() {
  var shows_notebook = false

  <main class="dark" on.keydown={keys.press(event)}>
    <Masthead/>
    <Stage><AntCard/></Stage>
    <Controls on.notebook={@shows_notebook = true}/>
    if @shows_notebook { <Notebook on.close={@shows_notebook = false}/> }
    <toasts.ToastList/>
  </main>
}
