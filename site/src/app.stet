import widgets/toasts
import widgets/tooltips
import ./advice { advice }
import ./drafting
import ./help { Help }
import ./new_month { NewMonthQuestion }
import ./red_tape { CircleRefusal }
import ./reign
import ./reports { Announcer }
import ./scene { Scene }
import ./sidebar { Sidebar }
import ./status_bar { StatusBar }
import ./timeline { Timeline }

// A month is only given up when the player has been asked, and has chosen the next.
claim before reign.start_over(month) { new_month.choose returned some(month) }

view Page() {
  <div class="page light" on.keydown={help.press(event)}>
    <Scene/>
    <Help/>
    <StatusBar/>
    <main class="board">
      if reign.is_save_damaged {
        <p class="damaged" role="alert">
          "The saved month is damaged, or is from another version of the game, so some or all of it "
          "is missing here. Playing on will replace it."
        </p>
      }
      <p class="advice"><b>"The Chancellor: "</b> "“{advice(reign.game)}”"</p>
      <Timeline/>
      <Sidebar/>
    </main>
    if drafting.refused_circle is some(chain) { <CircleRefusal chain={chain}/> }
    <Announcer/>
    <NewMonthQuestion/>
    <toasts.ToastList/>
    <tooltips.Tooltips/>
  </div>
}
