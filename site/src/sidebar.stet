// The panel beside the timeline.
import widgets/tabs
import ./chronicle { MonthChart, MonthTotals, StatuteBook }
import ./desk { Desk }
import ./drafting { Leaf }
import ./ending { Ending }
import ./reign
import ./reports { AfternoonReport, Forecast, NightReport }
import ./tantrum { TantrumLeaf, TantrumNotice }

pub view Sidebar() {
  <aside class="paper" class.out-of-the-way={drafting.is_holding_tape}>
    <tabs.Tabs
      id="leaves"
      aria-label="The King's papers"
      items={Leaf.all}
      selected={drafting.leaf}
      on.select={drafting.turn_to(value)}
    >
      view label(leaf) { {leaf.title} }
    </tabs.Tabs>
    <tabs.Panel id="leaves">
      match drafting.leaf {
        :today => <Today/>
        :statutes => <StatuteBook/>
        :tantrum => <TantrumLeaf/>
        :month => {
          <MonthChart/>
          <MonthTotals/>
        }
      }
    </tabs.Panel>
  </aside>
}

view Today() {
  match reign.phase {
    :morning => {
      <Desk/>
      <TantrumNotice/>
      <Forecast/>
    }
    :afternoon => <AfternoonReport/>
    :night => if reign.diary.last() is some(entry) { <NightReport entry={entry}/> }
    :ended => <Ending/>
  }
}
