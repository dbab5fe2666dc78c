import widgets/tooltips
import ./chart { Chart }
import ./speaker { Loudspeaker, Speaker }
import ./transport { Transport }

with Speaker = Loudspeaker {}

view Page() {
  <div class="page dark">
    <header class="masthead">
      <hgroup>
        <h1>"A Regatta of Phrases"</h1>
        <p>"Twelve boats play their way round your phrases, each at its own pace."</p>
      </hgroup>
    </header>
    <main>
      <section class="panel stage" aria-label="The race">
        <Transport/>
        <Chart/>
      </section>
    </main>
    <tooltips.Tooltips/>
  </div>
}
