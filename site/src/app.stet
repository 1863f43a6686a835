import widgets/toasts
import ./desk { Desk }
import ./status_bar { StatusBar }
import ./timeline { Timeline }

view Page() {
  <div class="page light">
    <StatusBar/>
    <main class="board">
      <Timeline/>
      <aside class="paper"><Desk/></aside>
    </main>
    <toasts.ToastList/>
  </div>
}
