// Poker Range Painter: paint actions on starting hands, and see what each holds on a board.
import widgets/toasts
import widgets/tooltips
import ./breakdown { Breakdown }
import ./brush { Tools }
import ./commands
import ./felt { Felt }
import ./grid { Grid }
import ./inspector { Inspector }
import ./spotlight { Caption }
import ./top_bar { TopBar }
import ./verdict_cards { VerdictCards }

view Page() {
  <div class="page dark" on.keydown={commands.press(event)}>
    <TopBar/>
    <main>
      <section class="easel" aria-label="Chart">
        <Tools/>
        <Grid/>
        <div class="caption-slot"><Caption/></div>
        <Inspector cell={grid.current}/>
      </section>
      <div class="findings">
        <Felt/>
        <VerdictCards/>
        <Breakdown/>
      </div>
    </main>
    <toasts.ToastList/>
    <tooltips.Tooltips/>
  </div>
}
