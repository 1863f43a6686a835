import widgets/toasts
import widgets/tooltips
import ./advice { advice }
import ./drafting
import ./help { Help }
import ./keyboard { KeySheet }
import ./new_month { NewMonthQuestion }
import ./red_tape { CircleRefusal }
import ./reign
import ./reports { Announcer }
import ./scene { Scene }
import ./sidebar { Sidebar }
import ./status_bar { StatusBar }
import ./timeline { Timeline }

// A month is only given up when the player has been asked, and has chosen the next.
claim before reign.start_over(month) { new_month.choose returned some(month) }

view Page() {
  <div class="page light" on.keydown={keyboard.press(event)}>
    if reign.is_save_damaged { <DamageNotice/> }
    <div class="masthead">
      <Scene/>
      <Help>
        view keys() { <KeySheet/> }
      </Help>
    </div>
    <StatusBar/>
    <main class="board">
      <p class="advice"><b>"The Chancellor: "</b> "“{advice(reign.game)}”"</p>
      <Timeline/>
      <Sidebar/>
    </main>
    if drafting.refused_circle is some(refused) {
      <CircleRefusal attempt={refused.attempt} chain={refused.chain}/>
    }
    <Announcer/>
    <NewMonthQuestion/>
    <toasts.ToastList/>
    <tooltips.Tooltips/>
  </div>
}

// It's the only warning before the save is replaced, so it comes first, where nothing floats.
view DamageNotice() {
  task come_into_view {
    // A reload first puts the page back where it was scrolled.
    _ = await Window.next_frame()
    Window.scroll_to("damaged")
  }

  <p id="damaged" class="damaged" role="alert">
    "The saved month is damaged, or is from another version of the game, so some or all of it "
    "is missing here. Playing on will replace it."
  </p>
}
