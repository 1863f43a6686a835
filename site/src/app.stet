import widgets/toasts
import ./desk { Desk }
import ./reign
import ./reports { AfternoonReport, Forecast, NightReport }
import ./status_bar { StatusBar }
import ./timeline { Timeline }

view Page() {
  <div class="page light">
    <StatusBar/>
    <main class="board">
      <Timeline/>
      <aside class="paper"><Today/></aside>
    </main>
    <toasts.ToastList/>
  </div>
}

view Today() {
  match reign.phase {
    :morning => {
      <Desk/>
      <Forecast/>
    }
    :afternoon => <AfternoonReport/>
    :night => if reign.diary.last() is some(entry) { <NightReport entry={entry}/> }
    :ended => <h2>"The month is over."</h2>
  }
}
