// The page.
import widgets/toasts
import ./stage { Stage }

view Page() {
  <main>
    <Stage/>
    <toasts.ToastList/>
  </main>
}
