// Poker Range Painter: paint actions on starting hands, and see what each holds on a board.
import widgets/toasts
import ./breakdown { Breakdown }
import ./brush { Tools }
import ./felt { Felt }
import ./grid { Grid }
import ./inspector { Inspector }
import ./spotlight { Caption }
import ./verdict_cards { VerdictCards }

view Page() {
  <div class="page dark">
    <header><h1>"Poker Range Painter"</h1></header>
    <main>
      <section class="easel" aria-label="Chart">
        <Tools/>
        <Grid/>
        <div class="caption-slot"><Caption/></div>
        <Inspector cell={grid.current}/>
      </section>
      <div class="findings">
        <Felt/>
        <VerdictCards/>
        <Breakdown/>
      </div>
    </main>
    <toasts.ToastList/>
  </div>
}
