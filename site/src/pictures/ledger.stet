// Where all the lime has gone so far.
import ../rules/measures
import ../rules/stone { Stone }

pub view Ledger(stone: Stone) {
  live figures = measures.round_ledger(stone).account()
  live widths = measures.apportion((stone.ceiling, stone.floor, stone.washed), 1000)

  <section class="panel ledger">
    <h2>"All the lime " <small>"so far"</small></h2>
    <div class="bar">
      <svg viewBox="0 0 1000 1" preserveAspectRatio="none" aria-hidden="true">
        <rect class="above" width={@widths.0} height="1"/>
        <rect class="below" x={@widths.0} width={@widths.1} height="1"/>
        <rect class="away" x={@widths.0 + @widths.1} width={@widths.2} height="1"/>
      </svg>
    </div>
    <dl>
      <div class="above"><dt>"On the ceiling"</dt><dd>{@figures.ceiling}</dd></div>
      <div class="below"><dt>"On the floor"</dt><dd>{@figures.floor}</dd></div>
      <div class="away">
        <dt>"Washed away"</dt>
        <dd>{@figures.washed}</dd>
        if stone.drops_borrowed > 0 {
          <dd class="note">"with {measures.counted(stone.drops_borrowed, "borrowed drop")}"</dd>
        }
      </div>
      <div class="total"><dt>"Came in"</dt><dd>{@figures.total}</dd></div>
    </dl>
  </section>
}
