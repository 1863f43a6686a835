import widgets/toasts
import widgets/tooltips
import ./drafting
import ./red_tape { CircleRefusal, TapePrompt }
import ./scene { Scene }
import ./sidebar { Sidebar }
import ./status_bar { StatusBar }
import ./timeline { Timeline }

view Page() {
  <div class="page light">
    <Scene/>
    <StatusBar/>
    <main class="board">
      <Timeline/>
      <Sidebar/>
    </main>
    if drafting.is_holding_tape { <TapePrompt/> }
    if drafting.refused_circle is some(chain) { <CircleRefusal chain={chain}/> }
    <toasts.ToastList/>
    <tooltips.Tooltips/>
  </div>
}
