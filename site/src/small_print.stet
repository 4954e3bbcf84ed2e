// How the model works, and where it parts from a real cave.
import ./rules/hill { Land }

pub view SmallPrint() {
  <div class="small-print" id="small-print">
    <section>
      <h2>"The chemistry, simplified"</h2>
      <p>
        "Rain picks up carbon dioxide in the soil, and dissolves the limestone below. In the cave it "
        "breathes that gas out again, and some of its lime turns back to stone. That much is true. "
        "The numbers here are only a sketch of it."
      </p>
      <p>
        <b>"Lime. "</b>
        "Every drop is a tenth of a millilitre. Harder water brings more lime in each."
      </p>
      <p>
        <b>"Air. "</b>
        "Water holds on to 55 mg of lime a litre, and 1 mg more for every 50 ppm of CO₂. Only the "
        "rest can become stone, so stale air slows both points."
      </p>
      <p>
        <b>"Drip. "</b>
        "At 120 drops an hour, a drop leaves half of its spare lime, and a fifth of that stays "
        "above. A slower drop leaves more, especially above, but there are fewer of them."
      </p>
    </section>
    <section>
      <h2>"The life of the hill"</h2>
      <p>
        "The hill's story is invented, and repeats every ten thousand years. Each age scales the "
        "drip and the lime that you set."
      </p>
      <ul>
        for land in Land.all {
          <li class="land-{land.name}">
            <b>"{land.title} "</b>"{land.water}% of the drip, {land.lime}% of the lime"
          </li>
        }
      </ul>
      <p>
        "A drought stops the water at once, for a hundred years. A cupful is the next 2,500 drops, "
        "caught at the ceiling. Their lime leaves with you, and counts as washed away."
      </p>
    </section>
    <section>
      <h2>"Liberties taken"</h2>
      <p>
        "A real drop would bridge the last few millimetres, and stop falling years before the stone "
        "met. Here drops fall until the gap is gone, so the lens draws them small enough to fit, and "
        "lets them take their time. Its rings are to scale with the gap."
      </p>
      <p>
        "A kilogram of lime always makes 3.6 cm of stalactite, or 1.3 cm of stalagmite. Stone never "
        "dissolves or breaks, the seasons don't change the drip, and no year is a leap year."
      </p>
      <p>"The cutaway merges bands that are too thin to see. The reader can reach them all."</p>
      <p>"Nobody knows who laid the tiles."</p>
    </section>
  </div>
}
