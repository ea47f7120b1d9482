// The page.
import widgets/toasts
import ./page/ant_card { AntCard }
import ./page/controls { Controls }
import ./page/masthead { Masthead }
import ./page/stage { Stage }

view Page() {
  <main class="dark">
    <Masthead/>
    <Stage><AntCard/></Stage>
    <Controls/>
    <toasts.ToastList/>
  </main>
}
