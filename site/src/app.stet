import widgets/toasts
import ./desk { Desk }
import ./drafting
import ./red_tape { CircleRefusal, TapePrompt }
import ./reign
import ./reports { AfternoonReport, Forecast, NightReport }
import ./scene { Scene }
import ./status_bar { StatusBar }
import ./timeline { Timeline }

view Page() {
  <div class="page light">
    <Scene/>
    <StatusBar/>
    <main class="board">
      <Timeline/>
      <aside class="paper"><Today/></aside>
    </main>
    if drafting.is_holding_tape { <TapePrompt/> }
    if drafting.refused_circle is some(chain) { <CircleRefusal chain={chain}/> }
    <toasts.ToastList/>
  </div>
}

view Today() {
  match reign.phase {
    :morning => {
      <Desk/>
      <Forecast/>
    }
    :afternoon => <AfternoonReport/>
    :night => if reign.diary.last() is some(entry) { <NightReport entry={entry}/> }
    :ended => <h2>"The month is over."</h2>
  }
}
