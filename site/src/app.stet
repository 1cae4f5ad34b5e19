// Poker Range Painter: paint actions on starting hands, and see what each holds on a board.
import widgets/tabs
import widgets/toasts
import widgets/tooltips
import ./breakdown { Breakdown }
import ./brush { Tools }
import ./commands
import ./felt { Felt }
import ./grid { Grid }
import ./inspector { Inspector }
import ./notices { DamagedSaveNotice, VisitNotice }
import ./session
import ./spotlight { Caption }
import ./street_row { FollowBar, StreetRow }
import ./top_bar { TopBar }
import ./verdict_cards { VerdictCards }

// Only this writes the saved study, and it's proved never to be called during a visit.
claim never uses Storage.set except [session.save]

view Page() {
  <div class="page dark" on.keydown={commands.press(event)}>
    <TopBar/>
    <main>
      if session.is_visiting {
        <div class="notice-slot"><VisitNotice/></div>
      } else if session.save_state != :fine {
        <div class="notice-slot"><DamagedSaveNotice/></div>
      }
      <div class="streets-slot"><StreetRow/></div>
      <section class="easel" aria-label="Chart">
        <Tools/>
        <tabs.Panel id="streets" class="chart-slot" tabindex="-1"><Grid/></tabs.Panel>
        <div class="caption-slot"><Caption/></div>
        <Inspector cell={grid.current}/>
      </section>
      <div class="findings">
        <FollowBar/>
        <Felt/>
        <VerdictCards/>
        <Breakdown/>
      </div>
    </main>
    <toasts.ToastList/>
    <tooltips.Tooltips/>
  </div>
}
